// A slow, recursive model of plain streams that shares no code with the package. The real encoder
// and decoder take the same walk, so a round trip alone wouldn't notice if that walk strayed from
// the format. The model also notes when each digit is sent, which settles a prefix's intervals.
import random
import sharpen

data Region { start: Int, end: Int }

type Plane {
  values: List<Int>,
  weight: i128,
  bits: List<Bool> = [],
  regions: List<Region> = [],
  // How many of this plane's bits it takes to know each value's digit.
  known_after: List<Int> = [],
}

fn magnitude(value: Int) -> i128 {
  if value < 0 { -i128(value) } else { i128(value) }
}

// Sends whether the region has a 1 in this plane, and returns that.
fn Plane.send_digit(edit self, region: Region) -> Bool {
  has_one = @values[region.start..region.end].any(value => magnitude(value) / @weight % 2 == 1)
  @bits.push(has_one)
  has_one
}

// Notes that the bits so far give all of this region's digits.
fn Plane.finish_region(edit self, region: Region) {
  @regions.push(region)
  @known_after.grow_to(region.end, @bits.size)
}

fn Plane.send_region(edit self, region: Region) -> Bool {
  has_one = @send_digit(region)
  is_still_zero = magnitude(@values[region.start]) < 2 * @weight
  if has_one and is_still_zero { @split(region) } else { @finish_region(region) }
  has_one
}

// Sends the rest of a region that's known to have its first 1.
fn Plane.split(edit self, region: Region) {
  if region.end - region.start == 1 {
    @bits.push(@values[region.start] < 0)
    @finish_region(region)
    return
  }

  var half = 1
  while 2 * half < region.end - region.start { half *= 2 }
  second = Region { start: region.start + half, end: region.end }
  if @send_region(Region { start: region.start, end: second.start }) {
    _ = @send_region(second)
  } else {
    @split(second)
  }
}

fn count_planes(values: [Int]) -> Int {
  var planes = 0
  while values.any(value => magnitude(value) >= i128(1) << planes) { planes += 1 }
  planes
}

fn model_planes(values: [Int]) -> List<Plane> {
  var planes = List<Plane>(), regions: List<Region> = [Region { start: 0, end: values.size }]
  for digit in reverse 0..count_planes(values) {
    var plane = Plane { values, weight: i128(1) << digit }
    for region in regions { _ = plane.send_region(region) }
    regions = plane.regions
    planes.push(plane)
  }

  planes
}

fn model_bits(values: [Int]) -> List<Bool> { model_planes(values).flat_map(plane => plane.bits) }

fn model_encode(values: [Int]) -> List<u8> {
  var bytes: List<u8> = ['S', '1', u8(count_planes(values))]
  bytes.extend(u64(values.size).be_bytes())
  for at, bit in model_bits(values) {
    if at % 8 == 0 { bytes.push(0) }
    if bit { bytes[bytes.size - 1] |= u8(128) >> (at % 8) }
  }

  bytes
}

test "a plain stream's bytes are the model's" (values: List<Int>) {
  expect sharpen.encode(values).bytes == model_encode(values)
}

// Its density is anywhere from one value in 128 to all of them.
fn long_array(seed: u64) -> List<Int> {
  var rng = random.new(seed)
  gap = 1 << rng.below(8)
  List.filled_by(rng.below(600), _ => if rng.below(gap) == 0 { rng.below(999) - 499 } else { 0 })
}

test "a plain stream's bytes are the model's for long arrays, from sparse to dense" (seed: u64) {
  values = long_array(seed)
  expect sharpen.encode(values).bytes == model_encode(values)
}

test "the bits that pad a plain stream's last byte are ignored" (values: List<i16>) {
  array = values.map(value => Int(value))
  stream = model_encode(array)
  padding_size = (-model_bits(array).size).floor_mod(8)
  for padding in 0..1 << padding_size {
    var decoder = sharpen.Decoder.new(array.size)
    decoder.push(stream[..stream.size - 1])
    decoder.push([stream[stream.size - 1] | u8(padding)])
    expect decoder.exact_values() == array
  }
}

// Returns how many of a value's digits are still to come after this many bits.
fn count_missing(planes: [Plane], index: Int, bit_count: Int) -> Int {
  var left = bit_count
  for at, plane in planes {
    if left < plane.known_after[index] { return planes.size - at }
    left -= plane.bits.size
  }

  0
}

// Returns the lowest and the highest that a value could be, without its last digits.
fn model_interval(value: Int, missing: Int) -> (i128, i128) {
  if missing == 64 { return (Int.min_value(), Int.max_value()) }
  step = i128(1) << missing
  nearest = magnitude(value) / step * step
  furthest = nearest + step - 1
  if nearest == 0 { return (-furthest, furthest) }
  if value == Int.min_value() { return (value, value + step - 1) }
  if value < 0 { (-furthest, -nearest) } else { (nearest, furthest) }
}

fn check_intervals(values: [Int]) {
  planes = model_planes(values)
  var decoder = sharpen.Decoder.new(values.size)
  for at, byte in model_encode(values) {
    decoder.push([byte])
    bit_count = 8 * (at + 1 - sharpen.header_size)
    if bit_count < 0 { continue }
    for index, value in values {
      shown = decoder.estimate_at(index) else panic("the header has arrived")
      missing = count_missing(planes, index, bit_count)
      expect (i128(shown.low), i128(shown.high)) == model_interval(value, missing)
    }
  }
}

test "plain intervals show every digit that has come" (values: List<Int>) {
  check_intervals(values)
}

test "plain intervals show every digit that has come, in long arrays" (seed: u64) {
  check_intervals(long_array(seed))
}

test "plain intervals show every digit that has come, beside the ends of the Ints" {
  check_intervals([0, 5, each(Int.min_value(), Int.min_value() + 1, Int.max_value()), -5, 0])
}
