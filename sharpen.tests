import ./tests/helpers { decoded, max_values, smooth_header_of }

test "a stream, worked by hand" {
  bytes = encode([0, 1, -5, 0]).bytes
  expect bytes == ['S', '1', 3, 0, 0, 0, 0, 0, 0, 0, 4, 0b10110_000, 0b10010_000]

  expect decoded(bytes[..10]).estimates() is none
  expect decoded(bytes[..11]).size() == 4
  expect decoded(bytes[..11]).estimate_at(2) == Estimate { value: 0, low: -7, high: 7 }
  expect decoded(bytes[..12]).estimate_at(1) == Estimate { value: 0, low: -1, high: 1 }
  expect decoded(bytes[..12]).estimate_at(2) == Estimate { value: -4, low: -5, high: -4 }
  expect decoded(bytes[..each(10, 12)]).exact_values() is none
  expect decoded(bytes).exact_values() == [0, 1, -5, 0]
  expect decoded(bytes).estimate_at(each(-1, 4)) is none
}

test "the lowest Int is estimated as 0 until its sign comes, and is exact only at the end" {
  low = Int.min_value()
  bytes = encode([low]).bytes
  expect bytes[header_size..] == [0b11_000000, 0, 0, 0, 0, 0, 0, 0, 0]

  expect decoded(bytes[..11]).estimate_at(0) == Estimate { value: 0, low, high: Int.max_value() }
  expect decoded(bytes[..19]).estimate_at(0) == Estimate { value: low, low, high: low + 1 }
  expect decoded(bytes).estimate_at(0) == Estimate { value: low, low, high: low }
}

test "an array that's empty or all zeros is just a header" {
  values = List.filled(each(0, 1, 1000), 0)
  bytes = encode(values).bytes
  expect bytes.size == header_size
  expect decoded(bytes).exact_values() == values
}

// These meet the proved limit on a stream's size exactly, so it's no looser than it has to be.
test "one value among zeros takes a bit for each region in each plane" {
  // The search leaves 17 regions. That's 17 bits in each of 8 planes, 16 splits and a sign.
  values = List.filled_by(1 << 16, i => if i == 0 { 255 } else { 0 })
  expect encode(values).bytes.size == header_size + (8 * 17 + 16 + 1).ceil_div(8)
}

test "values that all begin in the first plane take two bits more than their digits" {
  expect encode(List.filled(1000, -255)).bytes.size == header_size + 1000 * (8 + 2) / 8
}

// And these meet the proved limit on a cut.
test "a tolerance of 15 saves all of the last four planes" {
  sparse = List.filled_by(1 << 16, i => if i == 0 { 255 } else { 0 })
  expect encode(sparse).cut_for(15) == header_size + (4 * 17 + 16 + 1).ceil_div(8)
  expect encode(List.filled(1000, -255)).cut_for(15) == header_size + 1000 * (4 + 2) / 8
}

test "the complete stream restores the array" (values: List<Int>) {
  expect decoded(encode(values).bytes).exact_values() == values
}

test "the pieces that the bytes come in make no difference" (values: List<i16>, sizes: List<u8>) {
  array = values.map(value => Int(value))
  bytes = each(encode(array), encode_smooth(array)).bytes
  var decoder = Decoder.new(values.size), at = 0
  for size in sizes {
    end = min(at + size % 16, bytes.size)
    decoder.push(bytes[at..end])
    expect decoder.estimates() == decoded(bytes[..end]).estimates()
    expect decoder.is_complete() == (end == bytes.size)
    at = end
  }
}

test "bytes of another format are refused, and so is all that follows" {
  var decoder = Decoder.new(max_values)
  expect decoder.push("<html><body>") fails :not_a_stream
  expect decoder.push(encode([1]).bytes) fails :not_a_stream
  expect decoder.size() is none
}

test "a stream of more than max_values is refused, with its number of values" {
  value_count = each(u64(4), u64.max_value())
  var decoder = Decoder.new(3)
  expect decoder.push(Header { planes: 0, value_count }.bytes()) fails :too_many_values(value_count)
  expect decoder.size() is none
}

// With no limit, a smaller count can still fill the memory, as a thorough run notes when it damages
// this header. That's why rule 6 in NOTES.md has the viewer choose a limit that it can hold.
test "a header of more values than a list can hold is refused, even with no limit" {
  value_count = u64(each(Size.max_items() + 1, Size.largest()))
  var decoder = Decoder.new(Size.largest())
  expect decoder.push(Header { planes: 8, value_count }.bytes()) fails :too_many_values(value_count)
  expect decoder.size() is none
}

test "zeros after the end are filler, in the stream's last piece or in later ones" (
  values: List<Int>,
  zeros: u8,
) {
  stream = each(encode(values), encode_smooth(values)).bytes
  var decoder = decoded(stream + List.filled(zeros, u8(0)))
  expect decoder == decoded(stream)
  decoder.push(List.filled(zeros, u8(0)))
  expect decoder == decoded(stream)
}

test "after filler, any other byte is refused, and then so is a zero" {
  values = [0, 0, 0, 0, 900, -1250, 37, 0]
  var decoder = decoded(encode(values).bytes)
  decoder.push([0, 0])
  decoder.push([0])
  expect decoder.push([0, 7, 0]) fails :bytes_after_end
  expect decoder.push([0]) fails :bytes_after_end
  expect decoder.push([]) succeeds
  expect not decoder.is_complete() and decoder.exact_values() is none
}

test "other bytes after the end are refused, and only the estimates are kept" {
  var decoder = Decoder.new(2)
  expect decoder.push(encode([7, -7]).bytes + [u8(each(1..=255))]) fails :bytes_after_end
  expect decoder.push([0]) fails :bytes_after_end
  expect decoder.exact_values() is none
  expect decoder.estimates()?.map(one => one.value) == [7, -7]
}

test "a refusal comes with the piece that has the bad byte, wherever the bytes are split" {
  (stream, smooth) = (encode([7, -7]).bytes, encode_smooth([7, -7]).bytes)
  (bytes, limit, bad_at, refusal) = each(
    (concat(["S2", stream[2..]]), 2, header_size - 1, Refusal.not_a_stream),
    (stream, 1, header_size - 1, Refusal.too_many_values(2)),
    (stream + [1, 0], 2, stream.size, Refusal.bytes_after_end),
    (stream + [0, 0, 1, 0], 2, stream.size + 2, Refusal.bytes_after_end),
    (concat(["SM2", smooth[3..]]), 2, header_size - 1, Refusal.not_a_stream),
    (smooth, 1, smooth_header_size - 1, Refusal.too_many_values(2)),
    (smooth + [1, 0], 2, smooth.size, Refusal.bytes_after_end),
    (smooth + [0, 0, 1, 0], 2, smooth.size + 2, Refusal.bytes_after_end),
  )

  for split in 0..bytes.size {
    var decoder = Decoder.new(limit)
    if split > bad_at {
      expect decoder.push(bytes[..split]) fails refusal
    } else {
      decoder.push(bytes[..split])
    }

    expect decoder.push(bytes[split..]) fails refusal
    expect decoder.push([]) succeeds
    expect decoder.exact_values() is none
    expect decoder.estimates()?.map(one => one.value)
      == if refusal is :bytes_after_end { some([7, -7]) } else { none }
  }
}

// Returns what a user is told about these bytes.
fn message_for(bytes: [u8]) -> Text {
  var decoder = Decoder.new(3)
  decoder.push(bytes) catch refusal { return "{refusal}" }
  "accepted"
}

test message_for {
  "<html><body>"                => "the bytes don't begin with a sharpen header"
  encode([1, 2, 3, 4, 5]).bytes => "the stream has 5 values, which is more than max_values"
  encode([1, 2, 3]).bytes + [1] => "there are more bytes after the end of the stream"
  encode([1, 2, 3]).bytes + [0] => "accepted"
  encode([1, 2, 3]).bytes       => "accepted"
}

test "a message doesn't blame max_values where no limit would do" {
  (most, over) = (u64(Size.max_items()), u64(Size.max_items() + 1))
  expect message_for(Header { planes: 8, value_count: most }.bytes())
    == "the stream has 281474976710656 values, which is more than max_values"
  expect message_for(Header { planes: 8, value_count: over }.bytes())
    == "the stream has 281474976710657 values, which is more than any list can hold"
}

test "cuts, worked by hand" {
  // The error bound is 7 after the header, 1 after the next byte, and 0 after the last.
  encoded = encode([0, 1, -5, 0])
  expect encoded.cut_for(each(u64(7), u64.max_value())) == header_size
  expect encoded.cut_for(each(u64(1), u64(6))) == header_size + 1
  expect encoded.cut_for(0) == header_size + 2
  expect encode([]).cut_for(0) == header_size
}

test "a cut is the shortest prefix that meets the tolerance" (values: List<i16>, tolerance: u16) {
  encoded = encode(values.map(value => Int(value)))
  cut = encoded.cut_for(tolerance)
  expect decoded(encoded.bytes[..cut]).error_bound() is some(bound) and bound <= tolerance
  if decoded(encoded.bytes[..cut - 1]).error_bound() is some(bound) { expect bound > tolerance }
}

test "the decoder's error bound is that of its worst estimate" (values: List<Int>) {
  var decoder = Decoder.new(values.size)
  for byte in encode(values).bytes {
    decoder.push([byte])
    worst = decoder.estimates().map(all => all.map(one => one.error_bound()).max() else 0)
    expect decoder.error_bound() == worst
  }
}

test "a smooth stream, worked by hand" {
  // smooth_walk.tests explains these answers.
  bytes = smooth_header_of(4, 10, 17) + [0b11110110, 0b01100111, 0b01_000000]

  expect decoded(bytes[..26]).estimates() is none and decoded(bytes[..26]).range() is none
  expect decoded(bytes[..27]).estimate_at(2) == Estimate { value: 13, low: 10, high: 17 }
  expect decoded(bytes[..28]).estimate_at(2) == Estimate { value: 13, low: 12, high: 15 }
  expect decoded(bytes[..29]).estimate_at(2) == Estimate { value: 13, low: 13, high: 14 }
  expect decoded(bytes[..29]).exact_values() is none
  expect decoded(bytes).exact_values() == [10, 17, 13, 14]
  expect decoded(bytes[..each(27..=30)]).range() == ValueRange { low: 10, high: 17 }
}

test "a plain stream has no range" {
  bytes = encode([0, 1, -5, 0]).bytes
  expect decoded(bytes[..each(0..=13)]).range() is none
}

test "a smooth header is judged at its last byte, and an impossible range comes before the limit" {
  (bytes, refusal) = each(
    (smooth_header_of(2, 1, 0), Refusal.not_a_stream),
    (smooth_header_of(1, 0, 1), Refusal.not_a_stream),
    (smooth_header_of(0, 0, 1), Refusal.not_a_stream),
    (smooth_header_of(4, 1, 0), Refusal.not_a_stream),
    (smooth_header_of(4, 0, 1), Refusal.too_many_values(4)),
    (smooth_header_of(u64.max_value(), 0, 1), Refusal.too_many_values(u64.max_value())),
  )

  var decoder = Decoder.new(3)
  decoder.push(bytes[..smooth_header_size - 1])
  expect decoder.push(bytes[smooth_header_size - 1..]) fails refusal
  expect decoder.push([0]) fails refusal
  expect decoder.size() is none and decoder.range() is none
}
