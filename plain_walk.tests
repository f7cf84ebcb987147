fn answers(values: [Int], planes: Digits) -> List<u8> {
  var walk = PlainWalk.new(values.size, planes), bytes = List<u8>()
  while not walk.is_complete() { bytes.push(walk.write_byte(values)) }
  bytes
}

test "a plain walk's answers, worked by hand" {
  // The plane of fours: a 1 in the array (1), none in the first two (0), one in the third (1),
  // which is negative (1), and none in the fourth (0).
  // The plane of twos: none in the first two (0), the third's digit (0), none in the fourth (0).
  // The plane of ones: a 1 in the first two (1), none in the first (0), so it's in the second,
  // which is positive (0). Then the third's digit (1), none in the fourth (0), and padding.
  expect answers([0, 1, -5, 0], 3) == [0b10110_000, 0b10010_000]
}

test "one bit dismisses a region of any size" { expect answers(List.filled(1000, 0), 8) == [0] }

test "the values before the cursor are a plane ahead" {
  var walk = PlainWalk.new(4, 3)

  // The first is positive, the second negative, and the third has no 4.
  walk.read_byte(0b1110_11_10)
  expect walk.estimate_at(0) == Estimate { value: 5, low: 4, high: 7 }
  expect walk.estimate_at(1) == Estimate { value: -5, low: -7, high: -4 }
  expect walk.estimate_at(2) == Estimate { value: 0, low: -3, high: 3 }
  expect walk.estimate_at(3) == Estimate { value: 0, low: -7, high: 7 }
}

test "a plain walk that reads the answers learns the values" (values: List<Int>) {
  var walk = PlainWalk.new(values.size, 64)
  for byte in answers(values, 64) { walk.read_byte(byte) }

  expect walk.is_complete()
  for index, value in values {
    expect walk.estimate_at(index) == Estimate { value, low: value, high: value }
  }
}
