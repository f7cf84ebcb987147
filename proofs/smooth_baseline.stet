// Two smooth walks that differ only by a baseline get the same answers, and so stay that way.

part of smooth_walk

pub spec fn is_shifted(moved: [Int], values: [Int], shift: Int) -> Bool {
  moved.size == values.size
    and every index in 0..values.size { moved[index] == values[index] + shift }
}

pub spec fn SmoothWalk.is_shift_of(self, other: SmoothWalk, shift: Int) -> Bool {
  is_shifted(@lows, other.lows, shift)
    and @is_start == other.is_start
    and (@width, @cursor, @end, @question) == (other.width, other.cursor, other.end, other.question)
}

proof fn bit_keeps_shift(a: SmoothWalk, b: SmoothWalk, shift: Int, bit: Bool) {
  require b.is_shift_of(a, shift)

  claim b.after_bit(bit).is_shift_of(a.after_bit(bit), shift)
}

proof fn true_bits_keep_shift(
  a: SmoothWalk,
  b: SmoothWalk,
  values: [Int],
  moved: [Int],
  shift: Int,
  count: Int,
) {
  require b.is_shift_of(a, shift), is_shifted(moved, values, shift)

  spec (next_a, next_b) = (a.after_true_bits(values, count), b.after_true_bits(moved, count))
  claim next_b.is_shift_of(next_a, shift) and next_b.true_bit(moved) == next_a.true_bit(values)

  if count > 0 {
    true_bits_keep_shift(a, b, values, moved, shift, count - 1)
    spec before = a.after_true_bits(values, count - 1)
    bit_keeps_shift(before, b.after_true_bits(moved, count - 1), shift, before.true_bit(values))
  }
}

proof fn byte_has_true_bits(walk: SmoothWalk, byte: u8, values: [Int], count: Int) {
  require walk.would_write(byte, values), 0 <= count <= 8

  claim walk.after_bits(byte, count) == walk.after_true_bits(values, count)

  if count > 0 { byte_has_true_bits(walk, byte, values, count - 1) }
}

pub proof fn byte_keeps_shift(
  a: SmoothWalk,
  b: SmoothWalk,
  values: [Int],
  moved: [Int],
  shift: Int,
  byte_a: u8,
  byte_b: u8,
) {
  require b.is_shift_of(a, shift), is_shifted(moved, values, shift)
  require a.would_write(byte_a, values), b.would_write(byte_b, moved)

  claim b.after_byte(byte_b).is_shift_of(a.after_byte(byte_a), shift)

  byte_has_true_bits(a, byte_a, values, 8)
  true_bits_keep_shift(a, b, values, moved, shift, 8)
}
