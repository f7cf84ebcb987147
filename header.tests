test "a plain header, worked by hand" {
  expect Header { planes: 9, value_count: 258 }.bytes() == ['S', '1', 9, 0, 0, 0, 0, 0, 0, 1, 2]
}

test "a plain header reads back" (header: Header) { expect Header.parse(header.bytes()) == header }

test "a plain header with another format, another version or a 65th plane is refused" {
  var bytes = Header { planes: 64, value_count: 1 }.bytes()
  bytes[each(0, 1, 2)] += 1
  expect Header.parse(bytes) is none
}
