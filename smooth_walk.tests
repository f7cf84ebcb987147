import ./smooth_header { SmoothHeader }

fn start_for(values: [Int]) -> SmoothWalk {
  SmoothWalk.new(values.size, SmoothHeader.describing(values).range)
}

fn answers(values: [Int]) -> List<u8> {
  var walk = start_for(values), bytes = List<u8>()
  while not walk.is_complete() { bytes.push(walk.write_byte(values)) }
  bytes
}

test "a smooth walk's answers, worked by hand" {
  // From 10 to 17, the halves start at 10, 12 and 14. The array splits (11), and so do the first
  // two (11), into a lower (0) and an upper (1). The last two are in the middle (10).
  // From widths of 3: 10 is lower (0), 17 is upper (1), and the last two are in the middle (10).
  // From widths of 1: lower (0), upper (1), and the last two split (11), lower (0) and upper (1).
  expect answers([10, 17, 13, 14]) == [0b11_11_0_1_10, 0b0_1_10_0_1_11, 0b0_1_000000]
}

test "the values before the cursor have been halved already" {
  var walk = SmoothWalk.new(5, ValueRange { low: -4, high: 4 })

  // Two splits, then a lower and an upper. Another split leaves the third value by itself.
  walk.read_byte(0b11_11_0_1_11)
  expect walk.estimate_at(0) == Estimate { value: -2, low: -4, high: 0 }
  expect walk.estimate_at(1) == Estimate { value: 2, low: 0, high: 4 }
  expect walk.estimate_at(2) == Estimate { value: 0, low: -4, high: 4 }
  expect walk.error_bound() == 4

  // It's an upper, and the last two are in the middle. Then lower, upper and lower, and the last
  // two are in the middle again.
  walk.read_byte(0b1_10_0_1_0_10)
  expect walk.estimate_at(4) == Estimate { value: 0, low: -1, high: 1 }

  // That plane is over. Three lowers and an upper pair end the next, and then three uppers.
  walk.read_byte(0b0_0_0_01_1_1_1)
  expect walk.estimate_at(0) == Estimate { value: -3, low: -3, high: -3 }
  expect walk.estimate_at(4) == Estimate { value: 0, low: 0, high: 1 }
  expect walk.error_bound() == 1
}

test "a smooth walk that reads the answers learns the values" (values: List<Int>) {
  var walk = start_for(values)
  for byte in answers(values) { walk.read_byte(byte) }

  expect walk.is_complete()
  for index, value in values {
    expect walk.estimate_at(index) == Estimate { value, low: value, high: value }
  }
}
