test "a plain header, worked by hand" {
  expect PlainHeader { planes: 9, value_count: 258 }.bytes()
    == ['S', '1', 9, 0, 0, 0, 0, 0, 0, 1, 2]
}

test "a plain header reads back" (header: PlainHeader) {
  expect PlainHeader.parse(header.bytes()) == header
}

test "a plain header with another format, another version or a 65th plane is refused" {
  var bytes = PlainHeader { planes: 64, value_count: 1 }.bytes()
  bytes[each(0, 1, 2)] += 1
  expect PlainHeader.parse(bytes) is none
}
