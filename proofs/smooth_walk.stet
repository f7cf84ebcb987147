// The terms that the smooth walk's claims use, and lemmas about them.

part of smooth_walk

// Whether each of this walk's intervals is inside the one that an earlier walk had.
pub spec fn SmoothWalk.extends(self, earlier: SmoothWalk) -> Bool {
  @size() == earlier.size() and @range == earlier.range and every index in 0..@size() {
    earlier.lows[index] <= @lows[index] and @high_at(index) <= earlier.high_at(index)
  }
}

spec fn SmoothWalk.high_at(self, index: Int) -> Int {
  require 0 <= index < @size()

  @lows[index] + @width_at(index)
}

// Whether all the values of the region at the cursor are in this half of their intervals.
spec fn SmoothWalk.is_all_in(self, half: Half, values: [Int]) -> Bool {
  require values.size == @size()

  every index in @cursor..@end {
    0 <= values[index] - @lows[index] - @rise(half) <= @width / 2
  }
}

// Whether all that the walk knows is true of these values.
pub spec fn SmoothWalk.is_true_of(self, values: [Int]) -> Bool {
  @size() == values.size
    and (every index in 0..@size() { @lows[index] <= values[index] <= @high_at(index) })
    and if not @is_complete() and @question is :misses_lower_half {
      @is_all_in(:lower, values) or @is_all_in(:upper, values)
    }
}

// Whether this is the earlier walk, moved past a region whose intervals were halved.
spec fn SmoothWalk.has_narrowed(self, earlier: SmoothWalk, rise: u64) -> Bool {
  @size() == earlier.size()
    and @range == earlier.range
    and @is_start == earlier.is_start
    and (every index in 0..@size() {
      @lows[index]
        == earlier.lows[index] + (if earlier.cursor <= index < earlier.end { rise } else { 0 })
    })
    and (if earlier.end < @size() {
      @cursor == earlier.end and @width == earlier.width
    } else {
      @cursor == 0 and @width == earlier.width / 2
    })
    and @cursor < @end
    and (@end == @size() or @is_start[@end])
    and @question == first_question(@end - @cursor)
}

// Whether one of a region's two bits has come.
spec fn SmoothWalk.has_first_bit(self) -> Bool {
  @end - @cursor > 1 and @question is not :misses_both_ends
}

// The most bits that can still come: one for each value in each plane, and two for each split.
pub spec fn SmoothWalk.bits_left(self) -> Int {
  claim result >= 0

  if @is_complete() { return 0 }
  @width.bit_width() * @size() - @cursor + 2 * @is_start.count(it => not it) - Int(@has_first_bit())
}

// The walk that reading a byte leaves.
pub spec fn SmoothWalk.after_byte(self, byte: u8) -> SmoothWalk {
  opaque

  claim result.size() == @size() and result.range == @range

  @after_bits(byte, 8)
}

spec fn SmoothWalk.after_bits(self, byte: u8, count: Int) -> SmoothWalk {
  require 0 <= count <= 8
  claim result.size() == @size() and result.range == @range

  if count == 0 {
    self
  } else {
    @after_bits(byte, count - 1).after_bit(bit_of(byte, count - 1))
  }
}

spec fn SmoothWalk.after_bit(self, bit: Bool) -> SmoothWalk {
  var next = self
  if not next.is_complete() { next.learn(bit) }
  next
}

proof fn later_bits_are_ignored(walk: SmoothWalk, a: u8, b: u8, count: Int) {
  require 0 <= count <= 8, every i in 0..count { bit_of(a, i) == bit_of(b, i) }

  claim walk.after_bits(a, count) == walk.after_bits(b, count)
}

// The next bit of these values' stream, where the padding is zeros. It can't call true_answer, as
// an importer's proof doesn't assume that the values fit in the Ints that code takes.
spec fn SmoothWalk.true_bit(self, values: [Int]) -> Bool {
  values.size == @size() and not @is_complete() and match @question {
    :misses_both_ends => not @is_all_in(:lower, values) and not @is_all_in(:upper, values)
    :misses_lower_half => not @is_all_in(:lower, values)
    :misses_middle_half => not @is_all_in(:middle, values)
  }
}

spec fn SmoothWalk.after_true_bits(self, values: [Int], count: Int) -> SmoothWalk {
  if count <= 0 { return self }
  before = @after_true_bits(values, count - 1)
  before.after_bit(before.true_bit(values))
}

// Whether this is the next byte of these values' stream.
pub spec fn SmoothWalk.would_write(self, byte: u8, values: [Int]) -> Bool {
  opaque

  every i in 0..8 {
    bit_of(byte, i) == @after_true_bits(values, i).true_bit(values)
  }
}

proof fn bits_are_used_up(walk: SmoothWalk, byte: u8, count: Int) {
  require 0 <= count <= 8

  spec next = walk.after_bits(byte, count)
  claim next.is_complete() or next.bits_left() <= walk.bits_left() - count

  if count > 0 { bits_are_used_up(walk, byte, count - 1) }
}

pub proof fn byte_uses_eight_bits(walk: SmoothWalk, byte: u8) {
  spec next = walk.after_byte(byte)
  claim next.is_complete() or next.bits_left() <= walk.bits_left() - 8

  bits_are_used_up(walk, byte, 8)
}

pub proof fn new_walk_has_few_bits(size: ValueCount, range: ValueRange, digits: Digits) {
  require range.high - range.low < 1 << digits

  claim SmoothWalk.new(size, range).bits_left() <= (digits + 2) * size
}

// With an error of 2^j or more, j whole planes are still to come after this one.
pub proof fn error_leaves_planes(walk: SmoothWalk, planes: Digits) {
  require walk.error_bound() >= 1 << planes

  claim walk.bits_left() > planes * walk.size()
}
