// The rules that take several calls to state. Each is a function that makes the real calls, and is
// proved to return true for every input. This file has no "pub module" line, so the package's users
// can't import it.
//
// The headings are those of "What's proved" in README.md. A claim is about both kinds of stream,
// unless its name begins with one.
//
// allow(not-assumed): the lemmas here are about arrays that code can hold, and no user can cite one.

must not panic

import ./sharpen { Decoder, Encoded, Refusal, ValueRange }
import ./walks { Digits, max_list_size }

// The sizes are written out, so that the claims don't take them from the code that they check.
pub table Kind | header_size: Size {
  plain        | 11
  smooth       | 27
}

// ## The four promises
// That more bytes never widen an interval takes just one call, so it's a claim of Decoder.push.

// Any prefix is accepted. If it has the header, each value is inside the interval that it's given.
pub fn prefix_holds_every_value(kind: Kind, values: [Int], max_values: Size, size: Size) -> Bool {
  require values.size <= max_values
  claim succeeds and result

  encoded = encode_as(kind, values)
  if size > encoded.bytes.size { return true }
  proof sharpen.prefix_holds_values(encoded, values, max_values, size)
  var decoder = Decoder.new(max_values)
  decoder.push(encoded.bytes[..size])
  shown = decoder.estimates() else return size < kind.header_size
  shown.size == values.size
    and values.size.all_below(i => shown[i].low <= values[i] <= shown[i].high)
}

pub fn complete_stream_restores_the_array(kind: Kind, values: [Int], max_values: Size) -> Bool {
  require values.size <= max_values
  claim succeeds and result

  encoded = encode_as(kind, values)
  proof sharpen.prefix_holds_values(encoded, values, max_values, encoded.bytes.size)
  var decoder = Decoder.new(max_values)
  decoder.push(encoded.bytes)
  decoder.exact_values() is some(restored) and restored == values
}

// A decoder never says that it's done, or gives exact values, while bytes are still to come.
pub fn only_the_whole_stream_is_complete(
  kind: Kind,
  values: [Int],
  max_values: Size,
  size: Size,
) -> Bool {
  require values.size <= max_values
  claim succeeds and result

  encoded = encode_as(kind, values)
  if size > encoded.bytes.size { return true }
  proof sharpen.prefix_holds_values(encoded, values, max_values, size)
  var decoder = Decoder.new(max_values)
  decoder.push(encoded.bytes[..size])
  is_whole = size == encoded.bytes.size
  decoder.is_complete() == is_whole and (decoder.exact_values() is not none) == is_whole
}

// The suggested cut meets the tolerance, and no shorter prefix does.
pub fn cut_is_the_shortest(
  kind: Kind,
  values: [Int],
  max_values: Size,
  tolerance: u64,
  size: Size,
) -> Bool {
  require values.size <= max_values
  claim succeeds and result

  encoded = encode_as(kind, values)
  cut = encoded.cut_for(tolerance)
  if size > cut { return true }
  proof sharpen.cut_is_shortest(encoded, values, max_values, tolerance, size)
  proof sharpen.prefix_holds_values(encoded, values, max_values, size)
  var decoder = Decoder.new(max_values)
  decoder.push(encoded.bytes[..size])
  meets = decoder.estimates() is some(shown)
    and shown.all(
      one => i128(one.value) - one.low <= tolerance and i128(one.high) - one.value <= tolerance
    )
  prove meets == decoder.meets(tolerance)
  meets == (size == cut)
}

// ## Estimates

// An estimate is its interval's middle. Of two, it's the one nearer to zero, or in a plain stream
// the lower one for the lowest Int once its sign has come.
pub fn estimate_is_the_middle(
  kind: Kind,
  values: [Int],
  max_values: Size,
  size: Size,
  index: Size,
) -> Bool {
  require values.size <= max_values, index < values.size
  claim succeeds and result

  encoded = encode_as(kind, values)
  if not (kind.header_size <= size <= encoded.bytes.size) { return true }
  proof sharpen.prefix_holds_values(encoded, values, max_values, size)
  proof sharpen.prefix_gives_middles(encoded, values, max_values, size)
  var decoder = Decoder.new(max_values)
  decoder.push(encoded.bytes[..size])
  shown = decoder.estimate_at(index) else return false
  (below, above) = (i128(shown.value) - shown.low, i128(shown.high) - shown.value)
  if below == above { return true }
  is_plain_lowest = kind is :plain and values[index] == Int.min_value() and shown.high < 0
  is_lower = i128(shown.low) + shown.high > 0 or is_plain_lowest
  if is_lower { above == below + 1 } else { below == above + 1 }
}

// ## Packets
// How many there are, and what they hold, are claims of Encoded.packets_for.

// However much of the packets has come, it's accepted. If it has the header, each value is inside
// the interval that it's given.
pub fn packets_hold_every_value(
  kind: Kind,
  values: [Int],
  max_values: Size,
  tolerance: u64,
  packet_size: Int,
  size: Size,
) -> Bool {
  require values.size <= max_values, 1 <= packet_size <= 65_535
  claim succeeds and result

  encoded = encode_as(kind, values)
  packets = encoded.packets_for(tolerance, packet_size) else return false
  if size > packets.size { return true }
  proof sharpen.filler_adds_nothing(encoded, values, max_values, packets[..size])
  proof sharpen.prefix_holds_values(encoded, values, max_values, min(size, encoded.bytes.size))
  var decoder = Decoder.new(max_values)
  decoder.push(packets[..size])
  shown = decoder.estimates() else return size < kind.header_size
  shown.size == values.size
    and values.size.all_below(i => shown[i].low <= values[i] <= shown[i].high)
}

// All the packets meet the tolerance, since what follows the cut can only narrow the intervals.
// Where the two pushes divide them makes no difference, as is proved below.
pub fn packets_meet_the_tolerance(
  kind: Kind,
  values: [Int],
  max_values: Size,
  tolerance: u64,
  packet_size: Int,
) -> Bool {
  require values.size <= max_values, 1 <= packet_size <= 65_535
  claim succeeds and result

  encoded = encode_as(kind, values)
  packets = encoded.packets_for(tolerance, packet_size) else return false
  cut = encoded.cut_for(tolerance)
  var decoder = Decoder.new(max_values)
  proof sharpen.filler_adds_nothing(encoded, values, max_values, packets)
  proof sharpen.cut_is_shortest(encoded, values, max_values, tolerance, cut)
  proof sharpen.pieces_join(decoder, packets[..cut], packets[cut..])
  decoder.push(packets[..cut])
  prove decoder.meets(tolerance)
  decoder.push(packets[cut..])
  prove decoder.meets(tolerance)
  decoder.error_bound() is some(bound) and bound <= tolerance
}

// The packets for a tolerance of 0 give the array back, filler and all.
pub fn packets_restore_the_array(
  kind: Kind,
  values: [Int],
  max_values: Size,
  packet_size: Int,
) -> Bool {
  require values.size <= max_values, 1 <= packet_size <= 65_535
  claim succeeds and result

  encoded = encode_as(kind, values)
  packets = encoded.packets_for(0, packet_size) else return false
  proof sharpen.filler_adds_nothing(encoded, values, max_values, packets)
  proof sharpen.prefix_holds_values(encoded, values, max_values, encoded.bytes.size)
  prove encoded.cut_for(0) == encoded.bytes.size
  var decoder = Decoder.new(max_values)
  decoder.push(packets)
  decoder.exact_values() is some(restored) and restored == values
}

// ## The size of a plain stream

// Zeros are dismissed by the region, so a stream grows with the number of other values, and only
// with the logarithm of the array's size, which is at most `depth`. No magnitude has over `digits`
// binary digits. And the rough version comes early: a cut whose tolerance ignores the last digits
// takes no more than the limit would allow if the values didn't have them.
pub proof fn plain_stream_is_short(
  values: [Int],
  digits: Digits,
  depth: Digits,
  ignored: Digits,
  tolerance: u64,
) {
  require every value in values { -(1 << digits) < value < 1 << digits }
  require values.size <= 1 << depth
  require ignored <= digits, tolerance >= (1 << ignored) - 1

  claim if sharpen.encode(values) returns encoded {
    encoded.bytes.size <= plain_size_limit(values, digits, depth, 0)
      and encoded.cut_for(tolerance) <= plain_size_limit(values, digits, depth, ignored)
  }

  if sharpen.encode(values) returns encoded {
    // The whole stream is the cut for a tolerance of 0, which ignores no digits.
    sharpen.plain_cut_has_few_answers(encoded, values, digits, depth, 0, 0)
    sharpen.plain_cut_has_few_answers(encoded, values, digits, depth, ignored, tolerance)
  }
}

spec fn plain_size_limit(values: [Int], digits: Digits, depth: Digits, ignored: Digits) -> Int {
  // Without the ignored digits, these values aren't zero. The search for each leaves up to `depth`
  // more regions.
  large = values.count(value => not (-(1 << ignored) < value < 1 << ignored))
  regions = min(values.size, 1 + large * depth)

  // A region takes a bit in each plane, and one to be split off. A sign takes one too.
  bits = (digits - ignored) * regions + (regions - 1) + large
  Kind.plain.header_size + bits.ceil_div(8)
}

pub proof fn plain_zeros_are_just_a_header(values: [Int]) {
  require every value in values { value == 0 }

  claim if sharpen.encode(values) returns encoded { encoded.bytes.size == Kind.plain.header_size }

  plain_stream_is_short(values, 0, 64, 0, 0)
}

// ## Smooth streams

// A smooth stream gives the array's range from its header on, and with just the header, that's
// every value's interval.
pub fn smooth_range_comes_first(values: [Int], max_values: Size, size: Size, index: Size) -> Bool {
  require values.size <= max_values
  claim succeeds and result

  encoded = sharpen.encode_smooth(values)
  if not (Kind.smooth.header_size <= size <= encoded.bytes.size) { return true }
  proof sharpen.prefix_holds_values(encoded, values, max_values, size)
  proof sharpen.header_gives_range(encoded, values, max_values, size)
  var decoder = Decoder.new(max_values)
  decoder.push(encoded.bytes[..size])
  range = decoder.range() else return values.is_empty()
  if values.min() != range.low or values.max() != range.high { return false }
  if size > Kind.smooth.header_size or index >= values.size { return true }
  decoder.estimate_at(index) is some(shown) and shown.low == range.low and shown.high == range.high
}

pub proof fn smooth_equal_values_are_just_a_header(values: [Int]) {
  require every value in values { value == values[0] }

  claim if sharpen.encode_smooth(values) returns encoded {
    encoded.bytes.size == Kind.smooth.header_size
  }
}

// Adding the same number to every value changes neither a smooth stream's length nor any cut.
pub proof fn smooth_baseline_changes_no_cut(
  values: [Int],
  moved: [Int],
  shift: Int,
  tolerance: u64,
) {
  require moved.size == values.size, every i in 0..values.size { moved[i] == values[i] + shift }

  claim if sharpen.encode_smooth(values) returns a and sharpen.encode_smooth(moved) returns b {
    a.bytes.size == b.bytes.size and a.cut_for(tolerance) == b.cut_for(tolerance)
  }

  if sharpen.encode_smooth(values) returns a and sharpen.encode_smooth(moved) returns b {
    spec shorter = min(a.cut_for(tolerance), b.cut_for(tolerance))
    sharpen.cut_is_shortest(a, values, values.size, tolerance, shorter)
    sharpen.cut_is_shortest(b, moved, values.size, tolerance, shorter)
    sharpen.prefixes_are_shifted(a, b, values, moved, shift, values.size, shorter)
  }
}

// And at every prefix that has the header, it moves each interval by just that number.
pub fn smooth_baseline_moves_each_interval(
  values: [Int],
  moved: [Int],
  shift: i128,
  max_values: Size,
  size: Size,
  index: Size,
) -> Bool {
  require moved.size == values.size,
    every i in 0..values.size { i128(moved[i]) - values[i] == shift }
  require index < values.size <= max_values
  claim succeeds and result

  (a, b) = (sharpen.encode_smooth(values), sharpen.encode_smooth(moved))
  if not (Kind.smooth.header_size <= size <= a.bytes.size) { return true }
  proof sharpen.prefixes_are_shifted(a, b, values, moved, shift, max_values, size)
  proof sharpen.prefix_holds_values(a, values, max_values, size)
  proof sharpen.prefix_holds_values(b, moved, max_values, size)
  if size > b.bytes.size { return false }
  var of_a = Decoder.new(max_values), of_b = Decoder.new(max_values)
  of_a.push(a.bytes[..size])
  of_b.push(b.bytes[..size])
  was = of_a.estimate_at(index) else return false
  now = of_b.estimate_at(index) else return false
  i128(now.low) - was.low == shift and i128(now.high) - was.high == shift
}

// However rough the values are, a smooth stream has at most two bits more for each than the
// `digits` that any difference between them has. A cut saves a bit for each that its tolerance
// ignores.
pub proof fn smooth_stream_is_short(
  values: [Int],
  digits: Digits,
  ignored: Digits,
  tolerance: u64,
) {
  require every a in values {
    every b in values { a - b < 1 << digits }
  }

  require ignored <= digits, tolerance >= (1 << ignored) - 1

  claim if sharpen.encode_smooth(values) returns encoded {
    encoded.bytes.size <= Kind.smooth.header_size + ((digits + 2) * values.size).ceil_div(8)
      and encoded.cut_for(tolerance)
        <= Kind.smooth.header_size + ((digits + 2 - ignored) * values.size).ceil_div(8)
  }

  if sharpen.encode_smooth(values) returns encoded {
    // The whole stream is the cut for a tolerance of 0, which ignores no digits.
    sharpen.smooth_cut_has_few_bits(encoded, values, digits, 0, 0)
    sharpen.smooth_cut_has_few_bits(encoded, values, digits, ignored, tolerance)
  }
}

// A stretch of equal values is cheap, whatever its value. A smooth stream grows with the number of
// values that differ from the one before, and only with the logarithm of the array's size.
pub proof fn smooth_stretches_are_cheap(values: [Int], digits: Digits, depth: Digits) {
  require every a in values {
    every b in values { a - b < 1 << digits }
  }

  require values.size <= 1 << depth

  // Each change leaves up to `depth` more regions. One takes two bits a plane, and two to split
  // off.
  spec changes = range_list(1, values.size).count(i => values[i] != values[i - 1])
  spec regions = 1 + changes * depth
  claim if sharpen.encode_smooth(values) returns encoded {
    encoded.bytes.size <= Kind.smooth.header_size + (2 * (digits + 1) * regions).ceil_div(8)
  }

  if sharpen.encode_smooth(values) returns encoded {
    sharpen.few_changes_take_few_bits(encoded, values, digits, depth)
  }
}

// ## Any bytes at all

// Any bytes leave a decoder the same whether they come in two pieces or one, even if it refuses
// them, and the first refusal is the same too. The decoder can be in any state, so this covers any
// number of pieces.
pub fn pieces_make_no_difference(decoder: Decoder, first: [u8], second: [u8]) -> Bool {
  claim result

  proof sharpen.pieces_join(decoder, first, second)
  proof sharpen.stays_stopped(decoder.after(first), second)
  var in_one = decoder, in_two = decoder
  of_whole = refusal_of(edit in_one, first + second)
  of_first = refusal_of(edit in_two, first)
  of_second = refusal_of(edit in_two, second)
  in_two == in_one and (of_first else of_second) == of_whole
}

// The header decides whether any bytes are taken for a stream, and if not, which refusal they get.
// It also decides the range, whatever follows. This reads the header for itself, so that it shares
// no mistake with plain_header.stet or smooth_header.stet.
pub fn header_gets_the_right_answer(bytes: [u8], max_values: Size) -> Bool {
  claim result

  proof sharpen.header_decides(bytes, max_values)
  var decoder = Decoder.new(max_values)
  refusal = refusal_of(edit decoder, bytes)
  if bytes.size < Kind.plain.header_size { return refusal is none and decoder.size() is none }
  is_smooth = bytes[0] == 'S' and bytes[1] == 'M' and bytes[2] == '1'
  if is_smooth and bytes.size < Kind.smooth.header_size {
    return refusal is none and decoder.size() is none
  }

  count = bytes.load_be64(3)
  var is_header = bytes[0] == 'S' and bytes[1] == '1' and bytes[2] <= 64
  var range: ValueRange? = none
  if is_smooth {
    (low, high) = (Int.wrap(bytes.load_be64(11)), Int.wrap(bytes.load_be64(19)))
    is_header = (low < high and count > 1) or (low == high and (count > 0 or low == 0))
    if is_header and count > 0 { range = ValueRange { low, high } }
  }

  if not is_header {
    return refusal is some(:not_a_stream) and decoder.size() is none
  }

  // No limit allows more values than a list can hold.
  if count > u64(max_values) or count > max_list_size {
    return refusal == Refusal.too_many_values(count) and decoder.size() is none
  }

  decoder.size() == Size(count)
    and decoder.range() == range
    and (refusal is none or refusal is some(:bytes_after_end))
}

// Once a header is accepted, the first byte to be refused is just the first that comes after the
// end and isn't a zero.
pub fn only_bytes_after_the_end_are_refused(earlier: [u8], max_values: Size, byte: u8) -> Bool {
  claim result

  var decoder = Decoder.new(max_values)
  if refusal_of(edit decoder, earlier) is not none or decoder.size() is none { return true }
  is_stray = decoder.is_complete() and byte != 0
  refusal = refusal_of(edit decoder, [byte])
  if is_stray { refusal is some(:bytes_after_end) } else { refusal is none }
}

// Zeros after the end of a complete stream, however many, leave a decoder just as it was. The
// stream can be any bytes that it took for one.
pub fn filler_is_accepted(stream: [u8], max_values: Size, zeros: [u8]) -> Bool {
  require every byte in zeros { byte == 0 }
  claim result

  var decoder = Decoder.new(max_values)
  if refusal_of(edit decoder, stream) is not none or not decoder.is_complete() { return true }
  proof sharpen.end_is_final(decoder, zeros)
  complete = decoder
  refusal_of(edit decoder, zeros) is none and decoder == complete
}

// Nothing after the end changes a viewer's estimates, whether it's filler or is refused.
pub fn estimates_are_final_at_the_end(decoder: Decoder, later: [u8], index: Int) -> Bool {
  claim result

  if not decoder.is_complete() { return true }
  proof sharpen.end_is_final(decoder, later)
  var next = decoder
  _ = refusal_of(edit next, later)
  has_same_estimates(next, decoder, index)
}

// ## After a refusal

// A refused byte leaves a viewer's size, range, estimates and error bound alone. As pieces make no
// difference, a push that fails partway therefore leaves those that the bytes before that one
// would.
pub fn refusal_keeps_what_came(decoder: Decoder, byte: u8, index: Int) -> Bool {
  claim result

  var next = decoder
  if refusal_of(edit next, [byte]) is none { return true }
  has_same_estimates(next, decoder, index)
}

// After a refusal, every later byte gets the same one, and changes nothing.
pub fn refusal_lasts(decoder: Decoder, first: [u8], later: [u8]) -> Bool {
  require not later.is_empty()
  claim result

  proof sharpen.stays_stopped(decoder.after(first), later)
  var next = decoder
  refusal = refusal_of(edit next, first) else return true
  refused = next
  refusal_of(edit next, later) == refusal and next == refused
}

// A viewer that has refused a byte never says that it's complete, and never gives an exact array,
// whatever it had before and whatever comes later.
pub fn refusal_leaves_no_exact_array(decoder: Decoder, first: [u8], later: [u8]) -> Bool {
  claim result

  proof sharpen.stays_stopped(decoder.after(first), later)
  var next = decoder
  if refusal_of(edit next, first) is none { return true }
  _ = refusal_of(edit next, later)
  not next.is_complete() and next.exact_values() is none
}

// ## Helpers

fn encode_as(kind: Kind, values: [Int]) -> Encoded {
  match kind {
    :plain => sharpen.encode(values)
    :smooth => sharpen.encode_smooth(values)
  }
}

fn has_same_estimates(a: Decoder, b: Decoder, index: Int) -> Bool {
  a.size() == b.size()
    and a.estimate_at(index) == b.estimate_at(index)
    and a.range() == b.range()
    and a.error_bound() == b.error_bound()
}

// Pushes the bytes, and returns their refusal, or none if they're accepted.
fn refusal_of(edit decoder: Decoder, bytes: [u8]) -> Refusal? {
  decoder.push(bytes) catch refusal { return refusal }
  none
}
