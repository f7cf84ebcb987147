// A slow, recursive encoder that shares no code with the package. The real encoder and decoder take
// the same walk, so a round trip alone wouldn't notice if that walk strayed from the format.
import random
import sharpen

data Region { start: Int, end: Int }

type Plane { values: List<Int>, weight: i128, bits: List<Bool> = [], regions: List<Region> = [] }

fn magnitude(value: Int) -> i128 {
  if value < 0 { -i128(value) } else { i128(value) }
}

// Sends whether the region has a 1 in this plane, and returns that.
fn Plane.send_digit(edit self, region: Region) -> Bool {
  has_one = @values[region.start..region.end].any(value => magnitude(value) / @weight % 2 == 1)
  @bits.push(has_one)
  has_one
}

fn Plane.send_region(edit self, region: Region) -> Bool {
  has_one = @send_digit(region)
  is_still_zero = magnitude(@values[region.start]) < 2 * @weight
  if has_one and is_still_zero { @split(region) } else { @regions.push(region) }
  has_one
}

// Sends the rest of a region that's known to have its first 1.
fn Plane.split(edit self, region: Region) {
  if region.end - region.start == 1 {
    @bits.push(@values[region.start] < 0)
    @regions.push(region)
    return
  }

  var half = 1
  while 2 * half < region.end - region.start { half *= 2 }
  second = Region { start: region.start + half, end: region.end }
  if @send_region(Region { start: region.start, end: second.start }) {
    _ = @send_region(second)
  } else {
    @split(second)
  }
}

fn count_planes(values: [Int]) -> Int {
  var planes = 0
  while values.any(value => magnitude(value) >= i128(1) << planes) { planes += 1 }
  planes
}

fn plain_bits(values: [Int]) -> List<Bool> {
  var bits = List<Bool>(), regions: List<Region> = [Region { start: 0, end: values.size }]
  for digit in reverse 0..count_planes(values) {
    var plane = Plane { values, weight: i128(1) << digit }
    for region in regions { _ = plane.send_region(region) }
    bits.extend(plane.bits)
    regions = plane.regions
  }

  bits
}

fn plain_encode(values: [Int]) -> List<u8> {
  var bytes: List<u8> = ['S', '1', u8(count_planes(values))]
  bytes.extend(u64(values.size).be_bytes())
  for at, bit in plain_bits(values) {
    if at % 8 == 0 { bytes.push(0) }
    if bit { bytes[bytes.size - 1] |= u8(128) >> (at % 8) }
  }

  bytes
}

test "the encoder matches the plain one" (values: List<Int>) {
  expect sharpen.encode(values).bytes == plain_encode(values)
}

test "and does on long arrays, from sparse to dense" (seed: u64) {
  var rng = random.new(seed)
  gap = 1 << rng.below(8)
  values =
    List.filled_by(rng.below(600), _ => if rng.below(gap) == 0 { rng.below(999) - 499 } else { 0 })
  expect sharpen.encode(values).bytes == plain_encode(values)
}

test "the bits that pad the last byte are ignored, whatever they are" (values: List<i16>) {
  array = values.map(value => Int(value))
  stream = plain_encode(array)
  padding_size = (-plain_bits(array).size).floor_mod(8)
  for padding in 0..1 << padding_size {
    var decoder = sharpen.Decoder.new(array.size)
    decoder.push(stream[..stream.size - 1])
    decoder.push([stream[stream.size - 1] | u8(padding)])
    expect decoder.exact_values() == array
  }
}
