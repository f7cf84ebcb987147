import ./plain_header { PlainHeader, plain_header_size }
import ./tests/helpers { smooth_header_of }

test "a smooth header, worked by hand" {
  expect SmoothHeader.describing([7, 258, -2]).bytes() == concat([
    "SM1",
    [0, 0, 0, 0, 0, 0, 0, 3],
    [255, 255, 255, 255, 255, 255, 255, 254],
    [0, 0, 0, 0, 0, 0, 1, 2],
  ])
}

test "a smooth header reads back" (values: List<Int>) {
  written = SmoothHeader.describing(values)
  expect SmoothHeader.parse(written.bytes()) == written
}

test "a smooth header with another format or another version is refused" {
  var bytes = SmoothHeader.describing([1, 2]).bytes()
  bytes[each(0, 1, 2)] += 1
  expect SmoothHeader.parse(bytes) is none
}

fn is_accepted(value_count: u64, low: Int, high: Int) -> Bool {
  SmoothHeader.parse(smooth_header_of(value_count, low, high)) is not none
}

test "a range that no array of that size has is refused" {
  expect is_accepted(2, -1, 0) and not is_accepted(2, 0, -1)
  expect is_accepted(2, Int.min_value(), Int.max_value())
  expect not is_accepted(2, Int.max_value(), Int.min_value())
  expect is_accepted(1, 5, 5) and not is_accepted(1, 5, 6)
  expect is_accepted(0, 0, 0) and not is_accepted(0, 0, 1) and not is_accepted(0, 5, 5)
}

test "a viewer that only knows plain headers refuses a smooth one" (values: List<Int>) {
  expect PlainHeader.parse(SmoothHeader.describing(values).bytes()[..plain_header_size]) is none
}
