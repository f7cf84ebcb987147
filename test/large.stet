// Times both kinds of stream on large arrays of several shapes, and checks their sizes and what
// comes back. Its one argument is the number of values, which is a million if it's left out.
import random
import sharpen { Decoder, Encoded }

type Shape = noise | wave | sparse | full_range | timestamps
type Kind = plain | smooth

fn sample(shape: Shape, size: Size) -> List<Int> {
  var rng = random.new(1)
  List.filled_by(size, i => match shape {
    :noise => rng.below(1 << 16) - (1 << 15)
    :wave => (30_000.0 * (F64(i) / 5000.0).sin()).to_int_clamped(-30_000, 30_000) + rng.below(16)
    :sparse => if rng.below(1000) == 0 { rng.below(1 << 32) } else { 0 }
    :full_range => (rng.below(1 << 32) - (1 << 31)) * (1 << 32) + rng.below(1 << 32)
    :timestamps => 1_800_000_000_000 + 20 * i + rng.below(5)
  })
}

// The planes that a region's largest magnitude has, and the bits that it takes after the one that
// says it has its first 1.
data Cost { planes: Int, bits: Int }

// Counts the bits from the format alone, without taking the walk or sharing any of its code.
fn cost_of(region: [Int]) -> Cost {
  if region.is_empty() { return Cost { planes: 0, bits: 0 } }
  if region is [value] {
    // A value sends its sign, and each digit after its first.
    planes = u64(max(i128(value), -i128(value))).bit_width()
    return Cost { planes, bits: planes }
  }

  half = 1 << ((region.size - 1).bit_width() - 1)

  // allow(may-not-terminate): each call halves the region.
  (first, second) = (cost_of(region[..half]), cost_of(region[half..]))
  planes = max(first.planes, second.planes)

  // If the first half has no 1 when the region is split, the second goes without saying.
  unsaid = Int(first.planes < planes)
  Cost { planes, bits: first.bits_from(planes) + second.bits_from(planes) - unsaid }
}

// A region takes one bit in each plane from when it's made until it has a 1, and then the rest.
fn Cost.bits_from(self, planes: Int) -> Int { planes - @planes + Int(@planes > 0) + @bits }

fn plain_size(values: [Int]) -> Int {
  cost = cost_of(values)
  sharpen.header_size + cost.bits_from(cost.planes).ceil_div(8)
}

// Counts a region's bits in a smooth stream, from an interval that it has to the last plane.
fn smooth_bits(region: [Int], low: i128, width: i128) -> Int {
  if region.size == 1 { return u64(width).bit_width() }
  (least, most) = (region.min() else 0, region.max() else 0)
  var start = low, left = width, bits = 0
  while left > 0 {
    half = left / 2
    starts = [start, start + left - half, start + (left - half) / 2]
    bits += 2
    start = starts.first_where(from => from <= least and most <= from + half) else {
      (first, second) = (region[..region.size / 2], region[region.size / 2..])

      // allow(may-not-terminate): each call halves the region.
      return bits + smooth_bits(first, start, left) + smooth_bits(second, start, left)
    }

    left = half
  }

  bits
}

fn smooth_size(values: [Int]) -> Int {
  (low, high) = (values.min() else 0, values.max() else 0)
  sharpen.smooth_header_size + smooth_bits(values, low, i128(high) - low).ceil_div(8)
}

// Asks for the error bound after every byte, as a viewer on a slow link might. The deadline is over
// a hundred times what that takes, and far less than if each call passed over the array.
fn check_bytes_are_cheap(name: Str, stream: [u8], size: Size) {
  deadline = Clock.monotonic() + 10s + 50us * size
  var decoder = Decoder.new(size), previous = u64.max_value()
  for at, byte in stream {
    decoder.push([byte])
    bound = decoder.error_bound() else continue
    if bound > previous { panic("the {name} stream's error bound rose at byte {at}") }
    previous = bound
    if at % 1024 == 0 and Clock.monotonic() > deadline {
      panic("the {name} stream is too slow when it comes a byte at a time")
    }
  }
}

// Sends the largest packets for a tolerance, and then the rest of those for the whole stream.
fn check_packets(name: Str, encoded: Encoded, values: [Int], tolerance: u64) {
  packet_size = 65_535
  var decoder = Decoder.new(values.size), sent = 0
  for wanted in [tolerance, 0] {
    packets = encoded.packets_for(wanted, packet_size) else panic("the packet size is allowed")
    if packets.size != encoded.cut_for(wanted).ceil_div(packet_size) * packet_size {
      panic("the {name} stream isn't in the fewest whole packets")
    }

    for packet in packets[sent..].chunks(packet_size) { decoder.push(packet) }
    sent = packets.size
    check_estimates(decoder, values, wanted)
  }

  if decoder.exact_values() != copy values { panic("the packets didn't restore the array") }
}

fn check_estimates(decoder: Decoder, values: [Int], tolerance: u64) {
  for i, value in values {
    shown = decoder.estimate_at(i) else panic("the cut has no estimate of value {i}")
    if not (shown.low <= value <= shown.high and shown.error_bound() <= tolerance) {
      panic("the cut has a bad estimate of value {i}")
    }
  }
}

fn measure(shape: Shape, kind: Kind, size: Size) {
  name = "{kind} {shape}"
  values = sample(shape, size)
  started = Clock.monotonic()
  encoded = if kind is :plain { sharpen.encode(values) } else { sharpen.encode_smooth(values) }
  encoded_at = Clock.monotonic()

  // The first part is the cut for a tolerance, and the second is the rest.
  tolerance = u64(1000)
  cut = encoded.cut_for(tolerance)
  var decoder = Decoder.new(size)
  decoder.push(encoded.bytes[..cut - 1])
  if decoder.error_bound() is some(bound) and bound <= tolerance { panic("a shorter cut would do") }
  decoder.push(encoded.bytes[cut - 1..cut])
  check_estimates(decoder, values, tolerance)

  decoder.push(encoded.bytes[cut..])
  decoded_at = Clock.monotonic()
  if decoder.exact_values() != values { panic("the array wasn't restored") }

  expected = if kind is :plain { plain_size(values) } else { smooth_size(values) }
  if encoded.bytes.size != expected {
    panic("the {name} stream has {encoded.bytes.size} bytes, and the format gives {expected}")
  }

  check_bytes_are_cheap(name, encoded.bytes, size)
  check_packets(name, encoded, values, tolerance)
  Console.print(
    "{name}: {encoded.bytes.size.with_commas()} bytes, {cut.with_commas()} to be within {tolerance}, "
      + "encoded in {(encoded_at - started).ms()} ms, decoded in {(decoded_at - encoded_at).ms()} ms"
  )
}

fn main() -> u8 {
  size = match Env.args() {
    [] => 1_000_000
    [text] if text.to_int() is some(n) and 0 <= n <= Size.largest() => n
    else => {
      Log.line("usage: large [NUMBER_OF_VALUES]")
      return 2
    }
  }

  for shape in Shape.all {
    for kind in Kind.all { measure(shape, kind, size) }
  }

  0
}
