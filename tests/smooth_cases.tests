// The sizes and answers that smooth streams have to meet, through the public interface alone.
import sharpen { Decoder, Encoded, Estimate, ValueRange, encode_smooth, smooth_header_size }
import ./helpers { decoded, jitter, long, pressure, readings, smooth_header_of }

// Encodes the values, and checks that the complete stream gives them back.
fn round_trip(values: [Int]) -> Encoded {
  encoded = encode_smooth(values)
  expect decoded(encoded.bytes).exact_values() == copy values
  encoded
}

fn after_header(encoded: Encoded) -> Decoder { decoded(encoded.bytes[..smooth_header_size]) }

test "a smooth stream, worked by hand" {
  // smooth_walk.tests explains these answers.
  bytes = smooth_header_of(4, 10, 17) + [0b11110110, 0b01100111, 0b01_000000]

  expect decoded(bytes[..26]).estimates() is none and decoded(bytes[..26]).range() is none
  expect decoded(bytes[..27]).estimate_at(2) == Estimate { value: 13, low: 10, high: 17 }
  expect decoded(bytes[..28]).estimate_at(2) == Estimate { value: 13, low: 12, high: 15 }
  expect decoded(bytes[..29]).estimate_at(2) == Estimate { value: 13, low: 13, high: 14 }
  expect decoded(bytes[..29]).exact_values() is none
  expect decoded(bytes).exact_values() == [10, 17, 13, 14]
  expect decoded(bytes[..each(27..=30)]).range() == ValueRange { low: 10, high: 17 }
}

test "the header gives the range, and nothing comes before it" {
  expect smooth_header_size <= 32
  encoded = round_trip(readings)
  early = decoded(encoded.bytes[..smooth_header_size - 1])
  expect early.size() is none and early.range() is none and early.estimates() is none

  expect after_header(encoded).range() == ValueRange { low: 101_300, high: 101_350 }
  expect after_header(encoded).estimates()
    == List.filled(4, Estimate { value: 101_325, low: 101_300, high: 101_350 })
  expect encoded.cut_for(25) == smooth_header_size
  expect encoded.cut_for(24) > smooth_header_size
}

test "of two middles, the estimate is the one nearer to zero" {
  negative = after_header(round_trip([-7, -2, -4]))
  expect negative.estimates() == List.filled(3, Estimate { value: -4, low: -7, high: -2 })
  expect negative.error_bound() == 3

  (low, high) = (Int.min_value(), Int.max_value())
  widest = after_header(round_trip([low, high, 0]))
  expect widest.estimates() == List.filled(3, Estimate { value: 0, low, high })
  expect widest.error_bound() == u64(1) << 63

  lowest = after_header(round_trip([low, low + 1]))
  expect lowest.estimate_at(0) == Estimate { value: low + 1, low, high: low + 1 }
}

test "equal values are just the header" {
  bytes = round_trip(List.filled(long, 1000)).bytes
  expect bytes.size == smooth_header_size

  var decoder = decoded(bytes)
  expect decoder.range() == ValueRange { low: 1000, high: 1000 }
  expect decoder.push([0]) succeeds
  expect decoder.push([1]) fails :bytes_after_end

  var small = Decoder.new(long - 1)
  expect small.push(bytes) fails :too_many_values(262_144)
}

test "the empty array is just the header, and has no range" {
  bytes = round_trip([]).bytes
  expect bytes.size == smooth_header_size
  expect decoded(bytes).is_complete() and decoded(bytes).range() is none
}

test "pressure stays under its set sizes" {
  encoded = round_trip(pressure())
  expect after_header(encoded).range() == ValueRange { low: 100_000, high: 103_004 }
  expect encoded.cut_for(300) <= 3000
  expect encoded.cut_for(30) <= 30_000
  expect encoded.bytes.size <= 210_000
}

test "pressure has the same cuts on other baselines, and its intervals move with them" {
  values = pressure()
  original = encode_smooth(values)
  shift = each(i128(-101_500), i128(Int.max_value()) - 103_004, i128(Int.min_value()) - 100_000)
  moved = round_trip(values.map(value => Int(value + shift)))
  expect moved.bytes.size == original.bytes.size
  expect moved.cut_for(1502) == smooth_header_size

  for tolerance in [u64(0), 1, 30, 300, 1502] {
    cut = original.cut_for(tolerance)
    expect moved.cut_for(tolerance) == cut
    before = decoded(original.bytes[..cut]).estimates() else panic("a cut has the header")
    after = decoded(moved.bytes[..cut]).estimates() else panic("a cut has the header")
    expect long.all_below(
      i => after[i].low == before[i].low + shift and after[i].high == before[i].high + shift
    )
  }
}

test "terrain, row by row, stays under its set sizes" {
  encoded = round_trip(
    List.filled_by(
      long,
      i => 800 + 4 * (i % 512 - 256).abs() + 2 * (i / 512 - 256).abs() + jitter(i),
    )
  )

  expect encoded.cut_for(150) <= 25_000
  expect encoded.bytes.size <= 300_000
}

test "timestamps stay under their set sizes" {
  encoded = round_trip(List.filled_by(long, i => 1_800_000_000_000 + 20 * i + jitter(i)))
  expect encoded.cut_for(5000) <= 8000
  expect encoded.bytes.size <= 400_000
}

test "flat stretches and lone spikes stay under their set sizes" {
  steps = List.filled_by(1_000_000, i => 5_000_000 + 777 * (7 * (i / 100_000) % 10))
  expect round_trip(steps).bytes.size <= 1000

  var spikes = List.filled(1_000_000, 0)
  (spikes[123_456], spikes[777_777]) = (-30_000, 30_000)
  expect round_trip(spikes).bytes.size <= 400
}

// Without the middle half, these would be split into single values in the first plane.
test "close neighbors are cheap even at the very center of the range" {
  var values = List.filled_by(long, i => jitter(i) - 2)
  (values[1234], values[77_777]) = (-30_000, 30_000)
  expect round_trip(values).cut_for(30) <= 400
}

test "16-bit noise takes at most 18 bits a value" {
  encoded = round_trip(List.filled_by(long, i => i.pow(3) % 65_521 - 32_760))
  expect after_header(encoded).range() == ValueRange { low: -32_760, high: 32_760 }
  expect encoded.bytes.size - smooth_header_size <= 589_824
}

test "a baseline moves a smooth stream's intervals, and changes no cut" (
  small: List<i16>,
  shift: i32,
) {
  values = small.map(value => Int(value))
  (encoded, moved) = (encode_smooth(values), encode_smooth(values.map(value => value + shift)))
  expect moved.bytes.size == encoded.bytes.size

  var decoder = Decoder.new(values.size), of_moved = Decoder.new(values.size)
  for at, byte in encoded.bytes {
    decoder.push([byte])
    of_moved.push([moved.bytes[at]])
    expect of_moved.estimates()?.map(one => (one.low, one.high))
      == decoder.estimates()?.map(one => (one.low + shift, one.high + shift))
    if decoder.error_bound() is some(bound) {
      expect moved.cut_for(bound) == encoded.cut_for(bound)
    }
  }
}

test "a smooth stream takes at most two bits more than the range's digits" (values: List<Int>) {
  digits = u64(i128(values.max() else 0) - (values.min() else 0)).bit_width()
  expect encode_smooth(values).bytes.size
    <= smooth_header_size + (values.size * (digits + 2)).ceil_div(8)
}

test "values that leap from end to end come within two bits of the limit on size" {
  values = List.filled_by(1000, i => i % 2 * 255)
  expect encode_smooth(values).bytes.size == smooth_header_size + (1000 * (8 + 2) - 2).ceil_div(8)
}
