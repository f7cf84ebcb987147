// A slow, recursive model of smooth streams that shares no code with the package. It notes when
// each interval is halved, which settles a prefix's intervals.
import random
import sharpen

data Region { start: Int, end: Int, low: i128 }

// After this many bits, the region's intervals have this width.
data Halving { bit_count: Int, region: Region, width: i128 }

type Model {
  values: List<Int>,
  width: i128,
  bits: List<Bool> = [],
  regions: List<Region> = [],
  halvings: List<Halving> = [],
}

// Sends the code, if all of the region's values are in the half that starts at `low`.
fn Model.try_half(edit self, region: Region, low: i128, code: [Bool]) -> Bool {
  high = low + @width / 2
  if not @values[region.start..region.end].all(value => low <= value <= high) { return false }
  @bits.extend(if region.end - region.start == 1 { code[1..] } else { code })
  @regions.push(Region { ..region, low })
  @halvings.push(Halving {
    bit_count: @bits.size,
    region: Region { ..region, low },
    width: @width / 2,
  })

  true
}

fn Model.send(edit self, region: Region) {
  upper = region.low + @width - @width / 2
  if @try_half(region, region.low, [false, false]) { return }
  if @try_half(region, upper, [false, true]) { return }
  if @try_half(region, (region.low + upper) >> 1, [true, false]) { return }

  @bits.extend([true, true])
  middle = region.start + (region.end - region.start) / 2
  @send(Region { ..region, end: middle })
  @send(Region { ..region, start: middle })
}

fn ends_of(values: [Int]) -> (Int, Int) {
  sorted = values.sorted()
  (sorted.first() else 0, sorted.last() else 0)
}

fn model_of(values: [Int]) -> Model {
  (low, high) = ends_of(values)
  whole = Region { start: 0, end: values.size, low }
  var model = Model { values, width: i128(high) - low, regions: [whole] }
  model.halvings.push(Halving { bit_count: 0, region: whole, width: model.width })
  while model.width > 0 {
    for region in replace(edit model.regions, []) { model.send(region) }
    model.width /= 2
  }

  model
}

fn Model.bytes(self) -> List<u8> {
  (low, high) = ends_of(@values)
  var bytes = copy "SM1".bytes
  for number in [@values.size, low, high] { bytes.extend(u64.wrap(number).be_bytes()) }
  for at, bit in @bits {
    if at % 8 == 0 { bytes.push(0) }
    if bit { bytes[bytes.size - 1] |= u8(128) >> (at % 8) }
  }

  bytes
}

fn check_against_model(values: [Int]) {
  model = model_of(values)
  stream = model.bytes()
  expect sharpen.encode_smooth(values).bytes == stream

  var decoder = sharpen.Decoder.new(values.size), done = 0
  var intervals = List.filled(values.size, (i128(0), i128(0)))
  for at, byte in stream {
    decoder.push([byte])
    bit_count = 8 * (at + 1 - sharpen.smooth_header_size)
    if bit_count < 0 { continue }
    while model.halvings.get(done) is some(next) and next.bit_count <= bit_count {
      Region { start, end, low } = next.region
      intervals[start..end].fill((low, low + next.width))
      done += 1
    }

    shown = decoder.estimates() else panic("the header has arrived")
    expect shown.map(one => (i128(one.low), i128(one.high))) == intervals
  }
}

test "a smooth stream's bytes and intervals are the model's" (values: List<Int>) {
  check_against_model(values)
}

// It stays level for a while, or moves in steps of up to some size.
fn wandering(seed: u64) -> List<Int> {
  var rng = random.new(seed), value = rng.below(2000) - 1000
  (gap, step) = (1 << rng.below(6), 1 << rng.below(8))
  List.filled_by(rng.below(300), _ => {
    if rng.below(gap) == 0 { value += rng.below(2 * step + 1) - step }
    value
  })
}

test "a smooth stream's bytes and intervals are the model's for long arrays that wander" (
  seed: u64,
) {
  check_against_model(wandering(seed))
}

test "a smooth stream's bytes and intervals are the model's beside the ends of the Ints" {
  ends = [Int.min_value(), Int.min_value() + 1, -1, 0, Int.max_value() - 1, Int.max_value()]
  for a in ends {
    for b in ends { check_against_model([a, a, b, 0, -1, b]) }
  }
}

test "the bits that pad a smooth stream's last byte are ignored" (values: List<i16>) {
  array = values.map(value => Int(value))
  model = model_of(array)
  stream = model.bytes()
  for padding in 0..1 << (-model.bits.size).floor_mod(8) {
    var decoder = sharpen.Decoder.new(array.size)
    decoder.push(stream[..stream.size - 1])
    decoder.push([stream[stream.size - 1] | u8(padding)])
    expect decoder.exact_values() == array
  }
}
