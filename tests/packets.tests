// Sends both kinds of stream in whole packets, through the public interface alone.
import sharpen { Decoder, Encoded, Estimate, encode, encode_smooth, smooth_header_size }
import ./helpers { decoded, max_values, pressure, readings, spikes, zeros }

// Returns a viewer that has taken the packets one at a time.
fn received(encoded: Encoded, tolerance: u64, packet_size: Size) -> Decoder {
  packets = encoded.packets_for(tolerance, packet_size) else panic("the size is allowed")
  var decoder = Decoder.new(max_values)
  for packet in packets.chunks(packet_size) { decoder.push(packet) }
  decoder
}

test "zeros fill the last packet after the stream's end" {
  (plain, smooth) = (encode(spikes), encode_smooth(readings))
  expect plain.bytes.size == 18 and smooth.bytes.size == 31
  expect plain.packets_for(0, 8) == plain.bytes + zeros(6)
  expect plain.packets_for(0, 65_535) == plain.bytes + zeros(65_517)
  expect smooth.packets_for(0, 20) == smooth.bytes + zeros(9)
  expect received(plain, 0, each(8, 65_535)).exact_values() == spikes
  expect received(smooth, 0, 20).exact_values() == readings
}

test "a cut that fits exactly has nothing added" {
  (plain, smooth) = (encode(spikes), encode_smooth(readings))
  expect plain.packets_for(0, each(1, 6, 18)) == plain.bytes
  expect plain.packets_for(100, 7) == copy plain.bytes[..14]
  expect received(plain, 100, 7).estimate_at(5)
    == Estimate { value: -1247, low: -1279, high: -1216 }
  expect smooth.packets_for(25, 9) == copy smooth.bytes[..smooth_header_size]
}

// Zeros from the cut on would show -1250 as between -1219 and -1216, and 101,350 as under 101,304.
test "before the stream's end, the spare room has more of the stream" {
  (plain, smooth) = (encode(spikes), encode_smooth(readings))
  expect plain.cut_for(100) == 14 and smooth.cut_for(25) == 27
  expect plain.packets_for(100, 8) == copy plain.bytes[..16]
  expect received(plain, 100, 8).estimate_at(5)
    == Estimate { value: -1251, low: -1255, high: -1248 }
  expect smooth.packets_for(25, 28) == copy smooth.bytes[..28]

  expect plain.packets_for(100, 20) == plain.bytes + zeros(2)
  expect received(plain, 100, 20).exact_values() == spikes
}

test "packets that are smaller than the header give no estimates until the last of it" {
  (encoded, size, bound, index, shown) = each(
    (encode(spikes), 12, u64(1023), 5, Estimate { value: -1535, low: -2047, high: -1024 }),
    (
      encode_smooth(readings),
      28,
      u64(13),
      2,
      Estimate { value: 101_337, low: 101_325, high: 101_350 },
    ),
  )

  packets = encoded.packets_for(u64.max_value(), 4) else panic("the size is allowed")
  expect packets == copy encoded.bytes[..size]

  var decoder = Decoder.new(8)
  for packet in packets.chunks(4) {
    expect decoder.estimates() is none
    decoder.push(packet)
  }

  expect decoder.error_bound() == bound
  expect decoder.estimate_at(index) == shown
}

test "the empty array takes the packets that its header needs" {
  tolerance = each(u64(0), 100, u64.max_value())
  (encoded, size) = each((encode([]), 20), (encode_smooth([]), 40))
  expect encoded.packets_for(tolerance, 20)?.size == size
  decoder = received(encoded, tolerance, 20)
  expect decoder.is_complete() and decoder.exact_values() == List<Int>()
}

test "a zero that ends the stream isn't taken for filler" {
  encoded = encode([1024])
  expect encoded.bytes.size == 13 and encoded.bytes[12] == 0
  packets = encoded.packets_for(0, 4) else panic("the size is allowed")
  expect packets.size == 16

  var decoder = Decoder.new(1)
  for packet in packets[..12].chunks(4) { decoder.push(packet) }
  expect not decoder.is_complete()
  expect decoder.estimate_at(0) == Estimate { value: 1031, low: 1024, high: 1039 }
  decoder.push(packets[12..])
  expect decoder.exact_values() == [1024]
}

test "zeros after the end are filler, in the stream's last piece or in later ones" (
  values: List<Int>,
  count: u8,
) {
  stream = each(encode(values), encode_smooth(values)).bytes
  var decoder = decoded(stream + zeros(count))
  expect decoder == decoded(stream)
  decoder.push(zeros(count))
  expect decoder == decoded(stream)
}

// README.md warns of this.
test "zeros straight after a cut are taken for the stream, and give a wrong array" {
  var decoder = Decoder.new(8)
  decoder.push(encode(spikes).bytes[..14])
  decoder.push(zeros(6))
  expect decoder.is_complete() and decoder.exact_values() == [0, 0, 0, 0, 896, -1216, 0, 0]
}

test "a packet size outside 1 to 65,535 has no answer" {
  encoded = each(encode(spikes), encode_smooth(readings))
  expect encoded.packets_for(0, each(0, 65_536, -1, Int.min_value(), Int.max_value())) is none
}

test "pressure meets its tolerance in small packets, and is restored in large ones" {
  values = pressure()
  encoded = encode_smooth(values)
  expect encoded.packets_for(300, 25) == copy encoded.bytes[..175]
  expect received(encoded, 300, 25).error_bound() == 188
  expect encoded.packets_for(0, 1200)?.size == 169_200
  expect encoded.packets_for(0, 1200) == encoded.bytes + zeros(413)
  expect received(encoded, 0, 1200).exact_values() == values
}

// Sends the slow way, adding a packet at a time until the cut has gone.
fn slow_packets(encoded: Encoded, tolerance: u64, packet_size: Size) -> List<u8> {
  var sent = List<u8>()
  while sent.size < encoded.cut_for(tolerance) {
    for _ in 0..packet_size { sent.push(encoded.bytes.get(sent.size) else 0) }
  }

  sent
}

test "every packet leaves true intervals, and the last meets the tolerance" (
  small: List<i16>,
  tolerance: u16,
  size_less_one: u8,
) {
  values = small.map(value => Int(value))
  encoded = each(encode(values), encode_smooth(values))
  packet_size = Int(size_less_one) + 1
  packets = encoded.packets_for(tolerance, packet_size) else panic("the size is allowed")
  expect packets == slow_packets(encoded, tolerance, packet_size)

  var decoder = Decoder.new(values.size)
  for packet in packets.chunks(packet_size) {
    expect not (decoder.error_bound() is some(bound) and bound <= tolerance)
    decoder.push(packet)
    shown = decoder.estimates() else continue
    for i, value in values { expect shown[i].low <= value <= shown[i].high }
  }

  expect decoder.error_bound() is some(bound) and bound <= tolerance
}
