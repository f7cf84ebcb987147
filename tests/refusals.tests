// Which bytes a viewer refuses, and what it's left with, through the public interface alone.
import sharpen {
  Decoder, Estimate, Refusal, ValueRange, encode, encode_smooth, header_size, smooth_header_size,
}
import ./helpers {
  decoded, max_values, plain_header_of, pressure, readings, smooth_header_of, spikes, zeros,
}

fn expect_no_exact_array(decoder: Decoder) {
  expect decoder.exact_values() is none
  expect not decoder.is_complete()
}

// ## Bad headers

test "bytes of another format are refused, and so is all that follows" {
  var decoder = Decoder.new(max_values)
  expect decoder.push("<html><body>") fails :not_a_stream
  expect decoder.push(encode([1]).bytes) fails :not_a_stream
  expect decoder.size() is none
}

test "a zero before the header isn't filler" {
  stream = each(encode(spikes), encode_smooth(readings)).bytes
  var decoder = Decoder.new(8)
  decoder.push([0])
  decoder.push(stream[..9])
  expect decoder.push(stream[9..10]) fails :not_a_stream
  expect decoder.size() is none
}

test "a stream of more than max_values is refused, with its number of values" {
  value_count = each(u64(4), u64.max_value())
  var decoder = Decoder.new(3)
  expect decoder.push(plain_header_of(0, value_count)) fails :too_many_values(value_count)
  expect decoder.size() is none
}

test "a limit of 0 allows the empty array, and no other" {
  (empty, single) = each((encode([]), encode([5])), (encode_smooth([]), encode_smooth([5])))
  var accepting = Decoder.new(0), refusing = Decoder.new(0)
  accepting.push(empty.bytes)
  expect accepting.is_complete() and accepting.exact_values() == List<Int>()
  expect refusing.push(single.bytes) fails :too_many_values(1)
  expect refusing.size() is none
}

// With no limit, a smaller count can still fill the memory, as a thorough run notes when it damages
// this header. That's why rule 6 in NOTES.md has the viewer choose a limit that it can hold.
test "a header of more values than a list can hold is refused, even with no limit" {
  value_count = u64(each(Size.max_items() + 1, Size.largest()))
  var decoder = Decoder.new(Size.largest())
  expect decoder.push(plain_header_of(8, value_count)) fails :too_many_values(value_count)
  expect decoder.size() is none
}

test "a smooth header is judged at its last byte, and an impossible range comes before the limit" {
  (bytes, refusal) = each(
    (smooth_header_of(2, 1, 0), Refusal.not_a_stream),
    (smooth_header_of(1, 0, 1), Refusal.not_a_stream),
    (smooth_header_of(0, 0, 1), Refusal.not_a_stream),
    (smooth_header_of(4, 1, 0), Refusal.not_a_stream),
    (smooth_header_of(4, 0, 1), Refusal.too_many_values(4)),
    (smooth_header_of(u64.max_value(), 0, 1), Refusal.too_many_values(u64.max_value())),
  )

  var decoder = Decoder.new(3)
  decoder.push(bytes[..smooth_header_size - 1])
  expect decoder.push(bytes[smooth_header_size - 1..]) fails refusal
  expect decoder.push([0]) fails refusal
  expect decoder.size() is none and decoder.range() is none
}

// ## Bytes after the end

test "a stray byte takes away the exact array, and leaves the estimates" {
  var decoder = decoded(encode(spikes).bytes)
  decoder.push([0, 0])
  decoder.push([0])
  expect decoder.is_complete() and decoder.exact_values() == spikes

  expect decoder.push([0, 7, 0]) fails :bytes_after_end
  expect_no_exact_array(decoder)
  expect decoder.size() == 8 and decoder.error_bound() == 0
  expect decoder.estimate_at(5) == Estimate { value: -1250, low: -1250, high: -1250 }

  refused = decoder
  expect decoder.push([0]) fails :bytes_after_end
  expect decoder.push([]) succeeds
  expect decoder == refused
}

test "every byte but a zero is refused after the end, and only the estimates are kept" {
  var decoder = Decoder.new(2)
  expect decoder.push(encode([7, -7]).bytes + [u8(each(1..=255))]) fails :bytes_after_end
  expect decoder.push([0]) fails :bytes_after_end
  expect decoder.exact_values() is none
  expect decoder.estimates()?.map(one => one.value) == [7, -7]
}

test "a stray byte takes away the exact array in one piece or many, but not an earlier copy's" {
  stream = encode_smooth(readings).bytes
  var in_one = decoded([]), in_many = decoded([])
  expect in_one.push(stream + [10]) fails :bytes_after_end
  for byte in stream { in_many.push([byte]) }
  before = in_many
  expect in_many.push([10]) fails :bytes_after_end

  for decoder in [in_one, in_many] {
    expect_no_exact_array(decoder)
    expect decoder.range() == ValueRange { low: 101_300, high: 101_350 }
    expect decoder.estimates()?.map(one => one.value) == readings
  }

  expect before.is_complete() and before.exact_values() == readings
}

test "a stray byte takes away the exact array of a stream that's just a header" {
  var empty = decoded(encode([]).bytes)
  expect empty.is_complete() and empty.exact_values() == List<Int>()
  expect empty.push([7]) fails :bytes_after_end
  expect_no_exact_array(empty)
  expect empty.size() == 0

  var flat = decoded(encode_smooth([5, 5, 5]).bytes)
  expect flat.push([7]) fails :bytes_after_end
  expect_no_exact_array(flat)
  expect flat.range() == ValueRange { low: 5, high: 5 }
}

test "a second stream is refused, and the first one's estimates are kept" {
  (plain, smooth) = (encode(spikes).bytes, encode_smooth(readings).bytes)
  var plain_first = Decoder.new(8)
  expect plain_first.push(plain + smooth) fails :bytes_after_end
  expect plain_first.estimates()?.map(one => one.value) == spikes
  expect plain_first.range() is none
  expect_no_exact_array(plain_first)

  var smooth_first = Decoder.new(8)
  smooth_first.push(smooth)
  smooth_first.push([0])
  expect smooth_first.push(plain) fails :bytes_after_end
  expect smooth_first.estimates()?.map(one => one.value) == readings
  expect smooth_first.range() == ValueRange { low: 101_300, high: 101_350 }
  expect_no_exact_array(smooth_first)
}

test "a refusal comes with the piece that has the bad byte, wherever the bytes are split" {
  (stream, smooth) = (encode([7, -7]).bytes, encode_smooth([7, -7]).bytes)
  (bytes, limit, bad_at, refusal) = each(
    (concat(["S2", stream[2..]]), 2, header_size - 1, Refusal.not_a_stream),
    (stream, 1, header_size - 1, Refusal.too_many_values(2)),
    (stream + [1, 0], 2, stream.size, Refusal.bytes_after_end),
    (stream + [0, 0, 1, 0], 2, stream.size + 2, Refusal.bytes_after_end),
    (concat(["SM2", smooth[3..]]), 2, header_size - 1, Refusal.not_a_stream),
    (smooth, 1, smooth_header_size - 1, Refusal.too_many_values(2)),
    (smooth + [1, 0], 2, smooth.size, Refusal.bytes_after_end),
    (smooth + [0, 0, 1, 0], 2, smooth.size + 2, Refusal.bytes_after_end),
  )

  for split in 0..bytes.size {
    var decoder = Decoder.new(limit)
    if split > bad_at {
      expect decoder.push(bytes[..split]) fails refusal
    } else {
      decoder.push(bytes[..split])
    }

    expect decoder.push(bytes[split..]) fails refusal
    expect decoder.push([]) succeeds
    expect decoder.exact_values() is none
    expect decoder.estimates()?.map(one => one.value)
      == if refusal is :bytes_after_end { some([7, -7]) } else { none }
  }
}

// ## Lost and repeated packets

test "a repeated packet leaves no exact array" {
  stream = encode(spikes).bytes
  var decoder = decoded(stream[..8])
  decoder.push(stream[8..16])
  expect decoder.push(stream[8..16]) fails :bytes_after_end
  expect_no_exact_array(decoder)
}

test "a sender that starts again leaves no exact array" {
  stream = encode(spikes).bytes
  var decoder = decoded(stream[..16])
  expect decoder.push(stream + zeros(6)) fails :bytes_after_end
  expect_no_exact_array(decoder)
}

test "pressure is exact with its second packet once, and not if that's lost or repeated" {
  values = pressure()
  bytes = encode_smooth(values).packets_for(0, 1200) else panic("the size is allowed")
  expect bytes.size == 141 * 1200

  for times in 0..=2 {
    var decoder = decoded(bytes[..1200]), is_refused = false
    for _ in 0..times { decoder.push(bytes[1200..2400]) }
    for packet in bytes[2400..].chunks(1200) {
      decoder.push(packet) catch :bytes_after_end { is_refused = true }
    }

    expect decoder.range() == ValueRange { low: 100_000, high: 103_004 }
    expect is_refused == (times != 1)
    if is_refused {
      expect_no_exact_array(decoder)
    } else {
      expect decoder.exact_values() == values
    }
  }
}

// This is README.md's example of what the lack of a checksum lets through.
test "a lost packet needn't cause a refusal" {
  bytes = encode_smooth(readings).packets_for(0, 3) else panic("the size is allowed")
  expect bytes.size == 11 * 3
  expect decoded(bytes[..27] + bytes[30..]).exact_values() == List.filled(4, 101_318)
}

// ## Messages

// Returns what a user is told about these bytes.
fn message_for(bytes: [u8]) -> Text {
  var decoder = Decoder.new(3)
  decoder.push(bytes) catch refusal { return "{refusal}" }
  "accepted"
}

test message_for {
  "<html><body>"                => "the bytes don't begin with a sharpen header"
  encode([1, 2, 3, 4, 5]).bytes => "the stream has 5 values, which is more than max_values"
  encode([1, 2, 3]).bytes + [1] => "there are more bytes after the end of the stream"
  encode([1, 2, 3]).bytes + [0] => "accepted"
  encode([1, 2, 3]).bytes       => "accepted"
}

test "a message doesn't blame max_values where no limit would do" {
  (most, over) = (u64(Size.max_items()), u64(Size.max_items() + 1))
  expect message_for(plain_header_of(8, most))
    == "the stream has 281474976710656 values, which is more than max_values"
  expect message_for(plain_header_of(8, over))
    == "the stream has 281474976710657 values, which is more than any list can hold"
}
