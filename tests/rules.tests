// Checks the rules in NOTES.md at every prefix of both kinds of stream, through the public
// interface alone.
import random
import sharpen { Decoder, Encoded, Estimate, ValueRange, encode, encode_smooth, smooth_header_size }
import ./helpers { decoded, plain_header_of }

fn check_rules(values: [Int]) {
  check_stream(encode(values), values)
  check_stream(encode_smooth(values), values)
}

fn check_stream(encoded: Encoded, values: [Int]) {
  var decoder = Decoder.new(values.size), previous = List<Estimate>(), previous_error: u64? = none
  for at, byte in encoded.bytes {
    decoder.push([byte])
    shown = decoder.estimates() else continue
    expect shown.size == values.size
    for i, value in values { expect shown[i].low <= value <= shown[i].high }
    check_no_wider(previous, shown)

    // This prefix is the cut for each tolerance that it meets and the one before it doesn't.
    error = worst_error(shown)
    expect decoder.error_bound() == error
    if previous_error != error {
      expect encoded.cut_for(error) == at + 1
      expect encoded.cut_for(previous_error.map(n => n - 1) else u64.max_value()) == at + 1
    }

    previous = shown
    previous_error = error
  }

  expect decoder.exact_values() == copy values
}

fn check_no_wider(before: [Estimate], after: [Estimate]) {
  for i, was in before { expect was.low <= after[i].low and after[i].high <= was.high }
}

fn worst_error(shown: [Estimate]) -> u64 {
  var worst = i128(0)
  for one in shown {
    worst = max(worst, max(i128(one.high) - one.value, i128(one.value) - one.low))
  }

  u64(worst)
}

test "the rules hold for generated arrays" (values: List<Int>) { check_rules(values) }

test "the rules hold for every array of four values from -3 to 3" {
  for n in 0..7.pow(4) { check_rules(List.filled_by(4, i => n / 7.pow(i) % 7 - 3)) }
}

test "the rules hold at the ends of the Ints" {
  ends = [Int.min_value(), Int.min_value() + 1, -1, 0, Int.max_value()]
  for a in ends {
    check_rules(List.filled(20, a))
    for b in ends { check_rules([a, b]) }
  }
}

test "the rules hold for one value among zeros, at every place in arrays of every small size" {
  for size in 1..=34 {
    for at in 0..size {
      check_rules(List.filled_by(size, i => if i == at { -9 } else { 0 }))
    }
  }
}

// Generated lists are short, and seldom have long runs of zeros or of large values.
test "the rules hold for runs of values of unlike sizes" (seed: u64) {
  var rng = random.new(seed), values = List<Int>()
  for _ in 0..5 {
    reach = (1 << (3 * rng.below(4))) - 1
    for _ in 0..rng.below(30) { values.push(rng.below(2 * reach + 1) - reach) }
  }

  check_rules(values)
}

test "the complete stream restores the array" (values: List<Int>) {
  expect decoded(each(encode(values), encode_smooth(values)).bytes).exact_values() == values
}

test "a cut is the shortest prefix that meets the tolerance" (values: List<i16>, tolerance: u16) {
  array = values.map(value => Int(value))
  encoded = each(encode(array), encode_smooth(array))
  cut = encoded.cut_for(tolerance)
  expect decoded(encoded.bytes[..cut]).error_bound() is some(bound) and bound <= tolerance
  if decoded(encoded.bytes[..cut - 1]).error_bound() is some(bound) { expect bound > tolerance }
}

test "the decoder's error bound is that of its worst estimate" (values: List<Int>) {
  var decoder = Decoder.new(values.size)
  for byte in each(encode(values), encode_smooth(values)).bytes {
    decoder.push([byte])
    worst = decoder.estimates().map(all => all.map(one => one.error_bound()).max() else 0)
    expect decoder.error_bound() == worst
  }
}

test "the pieces that the bytes come in make no difference" (values: List<i16>, sizes: List<u8>) {
  array = values.map(value => Int(value))
  bytes = each(encode(array), encode_smooth(array)).bytes
  var decoder = Decoder.new(values.size), at = 0
  for size in sizes {
    end = min(at + size % 16, bytes.size)
    decoder.push(bytes[at..end])
    expect decoder.estimates() == decoded(bytes[..end]).estimates()
    expect decoder.is_complete() == (end == bytes.size)
    at = end
  }
}

// Pushes any bytes after a header, one at a time. The range is the header's, if it has one.
fn check_damaged(header: [u8], size: Size, range: ValueRange?, body: [u8]) {
  var decoder = Decoder.new(size), is_refused = false
  decoder.push(header)
  for byte in body {
    before = decoder.estimates() else panic("the header has arrived")
    is_refused = is_refused or (decoder.is_complete() and byte != 0)
    if is_refused {
      expect decoder.push([byte]) fails :bytes_after_end
    } else {
      decoder.push([byte])
    }

    after = decoder.estimates() else panic("the header has arrived")
    check_no_wider(before, after)
    expect decoder.error_bound() == worst_error(after)
    expect decoder.range() == range
    if range is some(ends) {
      for one in after { expect ends.low <= one.low and one.high <= ends.high }
    }
  }
}

test "damaged bytes never widen a plain stream's intervals" (size: u8, planes: u8, body: List<u8>) {
  check_damaged(plain_header_of(64 - planes % 65, size), size, none, body)
}

test "damaged bytes never widen a smooth stream's intervals, or lead outside its range" (
  size: u8,
  a: Int,
  b: Int,
  body: List<u8>,
) {
  range = ValueRange { low: min(a, b), high: max(a, b) }
  values = List.filled(size, range.low) + [range.low, range.high]
  check_damaged(encode_smooth(values).bytes[..smooth_header_size], values.size, range, body)
}
