// The walk through a smooth stream's planes. walks.stet says what a walk is.
//
// Every interval starts as the array's range. Each plane goes from the start of the array to its
// end, and halves each interval's width (high - low), rounding down, until that's 0. An interval
// has three such halves: one at each end, and one in the middle, rounded toward the lower end.
//
// Neighbors that have had the same answers form a region, which at first is the whole array. A
// region of several values takes two bits, for the first of these that's true:
//
//   00  all of its values are in the lower half
//   01  all are in the upper half
//   10  all are in the middle half
//   11  it splits in two for good, the first part no larger than the second, and each is then asked
//
// A region of one value is always in the lower or the upper half, so it leaves out the first 0.
//
// The middle half keeps close neighbors together when they're on both sides of an interval's
// center. And as each half is inside its interval, no bits at all can lead outside the range.

part proofs/smooth_walk, proofs/smooth_baseline, proofs/smooth_stretches

must not panic

import ./estimate { Estimate, ValueRange }
import ./walks { Digits, ValueCount, bit_of, max_list_size }

type Half = lower | middle | upper

// Each question is about all the values of the region at the cursor.
type Question = misses_both_ends | misses_lower_half | misses_middle_half

pub type SmoothWalk {
  pub readonly range: ValueRange,
  // The low end of each value's interval.
  lows: List<Int>,
  // Whether a split has started a region at each index, so the first is always false.
  is_start: List<Bool>,
  // The width of the intervals from the cursor on. Those before it have been halved already.
  width: u64,
  // The current region goes from the cursor up to the end.
  cursor: Size,
  end: Size,
  question: Question,
} where is_start.size == lows.size, end <= lows.size, width == 0 or cursor < end
  claim every index, low in @lows { @range.low <= low and low + @width_at(index) <= @range.high }
  claim every index in @cursor + 1..@end { not @is_start[index] }
  claim @question is :misses_lower_half or @end - @cursor > 1

// Starts with `size` values, of which it's only known that they're in the range.
pub fn SmoothWalk.new(size: ValueCount, range: ValueRange) -> SmoothWalk {
  claim result.size() == size and result.range == range
  claim every values: List<Int> {
    if values.size == size and values.all(value => range.low <= value <= range.high) {
      result.is_true_of(values)
    }
  }

  SmoothWalk {
    range,
    lows: List.filled(size, range.low),
    is_start: List.filled(size, false),
    width: if size == 0 { 0 } else { u64(i128(range.high) - range.low) },
    cursor: 0,
    end: size,
    question: first_question(size),
  }
}

pub fn SmoothWalk.size(self) -> Size { @lows.size }

pub fn SmoothWalk.is_complete(self) -> Bool { @width == 0 }

pub fn SmoothWalk.estimate_at(self, index: Size) -> Estimate {
  require index < @size()
  claim @range.low <= result.low and result.high <= @range.high
  claim result.value == (result.low + result.high) / 2

  low = @lows[index]
  high = above(low, @width_at(index))

  // Division rounds toward zero.
  Estimate { value: Int((i128(low) + high) / 2), low, high }
}

// Returns the largest error bound of any estimate, which is that of the one at the cursor.
pub fn SmoothWalk.error_bound(self) -> u64 {
  claim every index in 0..@size() { @estimate_at(index).error_bound() <= result }
  claim result == 0 or @estimate_at(@cursor).error_bound() == result
  claim (result == 0) == @is_complete()

  @width - @width / 2
}

// Takes eight answers, from the highest bit down. Any after the last question are padding.
pub fn SmoothWalk.read_byte(edit self, byte: u8) {
  claim @extends(old self)
  claim self == (old self).after_byte(byte)

  for i in 0..8 {
    // write_byte's loop keeps the same invariant, which is why the two sides stay in step.
    invariant self == (old self).after_bits(byte, i)

    if not @is_complete() { @learn(bit_of(byte, i)) }
  }
}

// Answers eight questions about the values, and returns the answers as read_byte takes them.
pub fn SmoothWalk.write_byte(edit self, values: [Int]) -> u8 {
  require values.size == @size()
  claim @size() == values.size
  claim if (old self).is_true_of(values) { @is_true_of(values) }
  claim self == (old self).after_byte(result)
  claim (old self).would_write(result, values)
  claim (old self).is_complete() or @bits_left() < (old self).bits_left()

  var byte = u8(0)
  for i in 0..8 {
    invariant self == (old self).after_bits(byte, i)
    invariant self == (old self).after_true_bits(values, i)
    invariant every earlier in 0..i {
      bit_of(byte, earlier) == (old self).after_true_bits(values, earlier).true_bit(values)
    }

    invariant i == 0 or (old self).is_complete() or @bits_left() < (old self).bits_left()
    invariant every later in i..8 { not bit_of(byte, later) }

    if not @is_complete() {
      answer = @true_answer(values)
      spec before = byte
      byte |= u8(answer) << (7 - i)
      proof later_bits_are_ignored(old self, before, byte, i)
      @learn(answer)
    }
  }

  byte
}

fn SmoothWalk.width_at(self, index: Size) -> u64 {
  if index < @cursor { @width / 2 } else { @width }
}

// Returns how far a half's low end is above that of the interval that it's in.
fn SmoothWalk.rise(self, half: Half) -> u64 {
  spare = @width - @width / 2
  match half {
    :lower => 0
    :middle => spare / 2
    :upper => spare
  }
}

inline fn SmoothWalk.true_answer(self, values: [Int]) -> Bool {
  require not @is_complete(), values.size == @size()

  match @question {
    :misses_both_ends => @misses(:lower, values) and @misses(:upper, values)
    :misses_lower_half => @misses(:lower, values)
    :misses_middle_half => @misses(:middle, values)
  }
}

// Says whether any value of the region at the cursor is outside this half of its interval.
inline fn SmoothWalk.misses(self, half: Half, values: [Int]) -> Bool {
  require not @is_complete(), values.size == @size()
  claim result == not @is_all_in(half, values)

  (rise, width) = (@rise(half), @width / 2)

  // Most regions of a rough array have one value, and are about twice as quick without a loop.
  if @end == @cursor + 1 {
    return is_outside(values[@cursor], above(@lows[@cursor], rise), width)
  }

  for index in @cursor..@end {
    if is_outside(values[index], above(@lows[index], rise), width) { return true }
  }

  false
}

// Records the answer to the current question. Either answer is possible for any question.
inline fn SmoothWalk.learn(edit self, answer: Bool) {
  require not @is_complete()
  claim @extends(old self) and @bits_left() < (old self).bits_left()
  claim every values: List<Int> {
    if (old self).is_true_of(values) and answer == (old self).true_answer(values) {
      @is_true_of(values)
    }
  }

  match @question {
    :misses_both_ends => @question = if answer { :misses_middle_half } else { :misses_lower_half }
    :misses_lower_half => @narrow(u64(answer) * @rise(:upper))  // A branch would be unpredictable.
    :misses_middle_half => if answer { @split() } else { @narrow(@rise(:middle)) }
  }
}

inline fn SmoothWalk.split(edit self) {
  require not @is_complete(), @end - @cursor > 1

  @end = (@cursor + @end) / 2
  @is_start[@end] = true
  @question = first_question(@end - @cursor)
}

// Leaves each value of the region the half with this rise, and moves to the next region.
inline fn SmoothWalk.narrow(edit self, rise: u64) {
  require not @is_complete()

  // This spells out @rise(:upper), as a call here would break strict importers.
  proved require rise <= @width - @width / 2
  claim @has_narrowed(old self, rise)

  // As in `misses`, a region of one value stays out of the loop.
  @lows[@cursor] = above(@lows[@cursor], rise)
  for index in @cursor + 1..@end { @lows[index] = above(@lows[index], rise) }

  (start, width) = if @end < @lows.size { (@end, @width) } else { (0, @width / 2) }
  var end = start + 1
  while end < @lows.size and not @is_start[end] { end += 1 }
  (@cursor, @end, @width) = (start, end, width)
  @question = first_question(end - start)
}

fn first_question(region_size: Size) -> Question {
  if region_size > 1 { :misses_both_ends } else { :misses_lower_half }
}

// The requires below can't call Int.max_value() themselves, as that would break strict importers.
const highest_int = Int.max_value()

// A distance between Ints can be too large for an Int. These two wrap in place of using an i128,
// which would double the walk's time, and their claims say that they're exact all the same.
inline fn above(low: Int, distance: u64) -> Int {
  proved require low + distance <= highest_int
  claim result == low + distance

  low +% Int.wrap(distance)
}

inline fn is_outside(value: Int, low: Int, width: u64) -> Bool {
  proved require low + width <= highest_int
  claim result == not (low <= value <= low + width)

  u64.wrap(value -% low) > width
}
