// The rules that take several calls to state. Each is a function that makes the real calls, and is
// proved to return true for every input. This file has no "pub module" line, so the package's users
// can't import it.

must not panic

import ./sharpen { Decoder }

// Any prefix is accepted. If it has the header, each value is inside the interval that it's given.
pub fn prefix_holds_every_value(values: [Int], max_values: Size, size: Size) -> Bool {
  require values.size <= max_values
  claim succeeds and result

  encoded = sharpen.encode(values)
  if size > encoded.bytes.size { return true }
  proof sharpen.prefix_holds_values(encoded, values, max_values, size)
  var decoder = Decoder.new(max_values)
  decoder.push(encoded.bytes[..size])
  shown = decoder.estimates() else return size < sharpen.header_size
  shown.size == values.size
    and values.size.all_below(i => shown[i].low <= values[i] <= shown[i].high)
}

// An estimate is its interval's middle. Of two, it's the one nearer to zero, or the lower one for
// the lowest Int once its sign has come.
pub fn estimate_is_the_middle(values: [Int], max_values: Size, size: Size, index: Size) -> Bool {
  require values.size <= max_values, index < values.size
  claim succeeds and result

  encoded = sharpen.encode(values)
  if not (sharpen.header_size <= size <= encoded.bytes.size) { return true }
  proof sharpen.prefix_holds_values(encoded, values, max_values, size)
  proof sharpen.prefix_gives_middles(encoded, values, max_values, size)
  var decoder = Decoder.new(max_values)
  decoder.push(encoded.bytes[..size])
  shown = decoder.estimate_at(index) else return false
  (below, above) = (i128(shown.value) - shown.low, i128(shown.high) - shown.value)
  if below == above { return true }
  is_lower = shown.low > 0 or (values[index] == Int.min_value() and shown.high < 0)
  if is_lower { above == below + 1 } else { below == above + 1 }
}

pub fn complete_stream_restores_the_array(values: [Int], max_values: Size) -> Bool {
  require values.size <= max_values
  claim succeeds and result

  encoded = sharpen.encode(values)
  proof sharpen.prefix_holds_values(encoded, values, max_values, encoded.bytes.size)
  var decoder = Decoder.new(max_values)
  decoder.push(encoded.bytes)
  decoder.exact_values() is some(restored) and restored == values
}

// The suggested cut meets the tolerance, and no shorter prefix does.
pub fn cut_is_the_shortest(values: [Int], max_values: Size, tolerance: u64, size: Size) -> Bool {
  require values.size <= max_values
  claim succeeds and result

  encoded = sharpen.encode(values)
  cut = encoded.cut_for(tolerance)
  if size > cut { return true }
  proof sharpen.cut_is_shortest(encoded, values, max_values, tolerance, size)
  proof sharpen.prefix_holds_values(encoded, values, max_values, size)
  var decoder = Decoder.new(max_values)
  decoder.push(encoded.bytes[..size])
  meets = decoder.estimates() is some(shown)
    and shown.all(
      one => i128(one.value) - one.low <= tolerance and i128(one.high) - one.value <= tolerance
    )
  meets == (size == cut)
}

// Any bytes leave a decoder the same whether they come in two pieces or one, and are refused in the
// same cases.
pub fn pieces_make_no_difference(decoder: Decoder, first: [u8], second: [u8]) -> Bool {
  claim result

  proof sharpen.pieces_join(decoder, first, second)
  in_two = if pushed(decoder, first) is some(next) { pushed(next, second) } else { none }
  in_two == pushed(decoder, first + second)
}

fn pushed(take decoder: Decoder, bytes: [u8]) -> Decoder? {
  var next = decoder
  next.push(bytes) catch _ { return none }
  next
}
