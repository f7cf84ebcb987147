// What a viewer is left with once it has refused a byte, through the public interface alone.
import sharpen { Decoder, Estimate, ValueRange, encode, encode_smooth }
import ./helpers { decoded, pressure, readings, spikes, zeros }

fn expect_no_exact_array(decoder: Decoder) {
  expect decoder.exact_values() is none
  expect not decoder.is_complete()
}

test "a repeated packet leaves no exact array" {
  stream = encode(spikes).bytes
  var decoder = decoded(stream[..8])
  decoder.push(stream[8..16])
  expect decoder.push(stream[8..16]) fails :bytes_after_end
  expect_no_exact_array(decoder)
}

test "nor does a sender that starts again" {
  stream = encode(spikes).bytes
  var decoder = decoded(stream[..16])
  expect decoder.push(stream + zeros(6)) fails :bytes_after_end
  expect_no_exact_array(decoder)
}

test "pressure is exact with its second packet once, and not if that's lost or repeated" {
  values = pressure()
  bytes = encode_smooth(values).packets_for(0, 1200) else panic("the size is allowed")
  expect bytes.size == 141 * 1200

  for times in 0..=2 {
    var decoder = decoded(bytes[..1200]), is_refused = false
    for _ in 0..times { decoder.push(bytes[1200..2400]) }
    for packet in bytes[2400..].chunks(1200) {
      decoder.push(packet) catch :bytes_after_end { is_refused = true }
    }

    expect decoder.range() == ValueRange { low: 100_000, high: 103_004 }
    expect is_refused == (times != 1)
    if is_refused {
      expect_no_exact_array(decoder)
    } else {
      expect decoder.exact_values() == values
    }
  }
}

test "a stray byte takes away the exact array, and leaves the estimates" {
  var decoder = decoded(encode(spikes).bytes)
  decoder.push([0, 0])
  decoder.push([0])
  expect decoder.is_complete() and decoder.exact_values() == spikes

  expect decoder.push([0, 7, 0]) fails :bytes_after_end
  expect_no_exact_array(decoder)
  expect decoder.size() == 8 and decoder.error_bound() == 0
  expect decoder.estimate_at(5) == Estimate { value: -1250, low: -1250, high: -1250 }

  refused = decoder
  expect decoder.push([0]) fails :bytes_after_end
  expect decoder.push([]) succeeds
  expect decoder == refused
}

test "it does so in one piece or many, and not to a copy from before" {
  stream = encode_smooth(readings).bytes
  var in_one = decoded([]), in_many = decoded([])
  expect in_one.push(stream + [10]) fails :bytes_after_end
  for byte in stream { in_many.push([byte]) }
  before = in_many
  expect in_many.push([10]) fails :bytes_after_end

  for decoder in [in_one, in_many] {
    expect_no_exact_array(decoder)
    expect decoder.range() == ValueRange { low: 101_300, high: 101_350 }
    expect decoder.estimates()?.map(one => one.value) == readings
  }

  expect before.is_complete() and before.exact_values() == readings
}

test "and to a stream that's just a header" {
  var empty = decoded(encode([]).bytes)
  expect empty.is_complete() and empty.exact_values() == List<Int>()
  expect empty.push([7]) fails :bytes_after_end
  expect_no_exact_array(empty)
  expect empty.size() == 0

  var flat = decoded(encode_smooth([5, 5, 5]).bytes)
  expect flat.push([7]) fails :bytes_after_end
  expect_no_exact_array(flat)
  expect flat.range() == ValueRange { low: 5, high: 5 }
}

// This is README.md's example of what the lack of a checksum lets through.
test "a lost packet needn't cause a refusal" {
  bytes = encode_smooth(readings).packets_for(0, 3) else panic("the size is allowed")
  expect bytes.size == 11 * 3
  expect decoded(bytes[..27] + bytes[30..]).exact_values() == List.filled(4, 101_318)
}
