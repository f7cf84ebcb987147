import ./tests/helpers { decoded, smooth_header_of }

test "a stream, worked by hand" {
  bytes = encode([0, 1, -5, 0]).bytes
  expect bytes == ['S', '1', 3, 0, 0, 0, 0, 0, 0, 0, 4, 0b10110_000, 0b10010_000]

  expect decoded(bytes[..10]).estimates() is none
  expect decoded(bytes[..11]).size() == 4
  expect decoded(bytes[..11]).estimate_at(2) == Estimate { value: 0, low: -7, high: 7 }
  expect decoded(bytes[..12]).estimate_at(1) == Estimate { value: 0, low: -1, high: 1 }
  expect decoded(bytes[..12]).estimate_at(2) == Estimate { value: -4, low: -5, high: -4 }
  expect decoded(bytes[..each(10, 12)]).exact_values() is none
  expect decoded(bytes).exact_values() == [0, 1, -5, 0]
  expect decoded(bytes).estimate_at(each(-1, 4)) is none
}

test "the lowest Int is estimated as 0 until its sign comes, and is exact only at the end" {
  low = Int.min_value()
  bytes = encode([low]).bytes
  expect bytes[header_size..] == [0b11_000000, 0, 0, 0, 0, 0, 0, 0, 0]

  expect decoded(bytes[..11]).estimate_at(0) == Estimate { value: 0, low, high: Int.max_value() }
  expect decoded(bytes[..19]).estimate_at(0) == Estimate { value: low, low, high: low + 1 }
  expect decoded(bytes).estimate_at(0) == Estimate { value: low, low, high: low }
}

test "an array that's empty or all zeros is just a header" {
  values = List.filled(each(0, 1, 1000), 0)
  bytes = encode(values).bytes
  expect bytes.size == header_size
  expect decoded(bytes).exact_values() == values
}

// These meet the proved limit on a stream's size exactly, so it's no looser than it has to be.
test "one value among zeros takes a bit for each region in each plane" {
  // The search leaves 17 regions. That's 17 bits in each of 8 planes, 16 splits and a sign.
  values = List.filled_by(1 << 16, i => if i == 0 { 255 } else { 0 })
  expect encode(values).bytes.size == header_size + (8 * 17 + 16 + 1).ceil_div(8)
}

test "values that all begin in the first plane take two bits more than their digits" {
  expect encode(List.filled(1000, -255)).bytes.size == header_size + 1000 * (8 + 2) / 8
}

// And these meet the proved limit on a cut.
test "a tolerance of 15 saves all of the last four planes" {
  sparse = List.filled_by(1 << 16, i => if i == 0 { 255 } else { 0 })
  expect encode(sparse).cut_for(15) == header_size + (4 * 17 + 16 + 1).ceil_div(8)
  expect encode(List.filled(1000, -255)).cut_for(15) == header_size + 1000 * (4 + 2) / 8
}

test "the complete stream restores the array" (values: List<Int>) {
  expect decoded(encode(values).bytes).exact_values() == values
}

test "the pieces that the bytes come in make no difference" (values: List<i16>, sizes: List<u8>) {
  array = values.map(value => Int(value))
  bytes = each(encode(array), encode_smooth(array)).bytes
  var decoder = Decoder.new(values.size), at = 0
  for size in sizes {
    end = min(at + size % 16, bytes.size)
    decoder.push(bytes[at..end])
    expect decoder.estimates() == decoded(bytes[..end]).estimates()
    expect decoder.is_complete() == (end == bytes.size)
    at = end
  }
}

test "zeros after the end are filler, in the stream's last piece or in later ones" (
  values: List<Int>,
  zeros: u8,
) {
  stream = each(encode(values), encode_smooth(values)).bytes
  var decoder = decoded(stream + List.filled(zeros, u8(0)))
  expect decoder == decoded(stream)
  decoder.push(List.filled(zeros, u8(0)))
  expect decoder == decoded(stream)
}

test "cuts, worked by hand" {
  // The error bound is 7 after the header, 1 after the next byte, and 0 after the last.
  encoded = encode([0, 1, -5, 0])
  expect encoded.cut_for(each(u64(7), u64.max_value())) == header_size
  expect encoded.cut_for(each(u64(1), u64(6))) == header_size + 1
  expect encoded.cut_for(0) == header_size + 2
  expect encode([]).cut_for(0) == header_size
}

test "a cut is the shortest prefix that meets the tolerance" (values: List<i16>, tolerance: u16) {
  encoded = encode(values.map(value => Int(value)))
  cut = encoded.cut_for(tolerance)
  expect decoded(encoded.bytes[..cut]).error_bound() is some(bound) and bound <= tolerance
  if decoded(encoded.bytes[..cut - 1]).error_bound() is some(bound) { expect bound > tolerance }
}

test "the decoder's error bound is that of its worst estimate" (values: List<Int>) {
  var decoder = Decoder.new(values.size)
  for byte in encode(values).bytes {
    decoder.push([byte])
    worst = decoder.estimates().map(all => all.map(one => one.error_bound()).max() else 0)
    expect decoder.error_bound() == worst
  }
}

test "a smooth stream, worked by hand" {
  // smooth_walk.tests explains these answers.
  bytes = smooth_header_of(4, 10, 17) + [0b11110110, 0b01100111, 0b01_000000]

  expect decoded(bytes[..26]).estimates() is none and decoded(bytes[..26]).range() is none
  expect decoded(bytes[..27]).estimate_at(2) == Estimate { value: 13, low: 10, high: 17 }
  expect decoded(bytes[..28]).estimate_at(2) == Estimate { value: 13, low: 12, high: 15 }
  expect decoded(bytes[..29]).estimate_at(2) == Estimate { value: 13, low: 13, high: 14 }
  expect decoded(bytes[..29]).exact_values() is none
  expect decoded(bytes).exact_values() == [10, 17, 13, 14]
  expect decoded(bytes[..each(27..=30)]).range() == ValueRange { low: 10, high: 17 }
}

test "a plain stream has no range" {
  bytes = encode([0, 1, -5, 0]).bytes
  expect decoded(bytes[..each(0..=13)]).range() is none
}
