// The walk through a plain stream's bit planes. walks.stet says what a walk is.
//
// Each plane goes from the start of the array to its end. A value that has had a 1 is asked for its
// digit. The others are grouped in regions, and one "no" dismisses a region. A "yes" starts a
// binary search for the region's first 1, and that value is then asked for its sign. The halves
// that the search makes are separate regions from then on.

part proofs/plain_walk, proofs/plain_regions, proofs/plain_length

must not panic

import ./estimate { Estimate }
import ./plain_digits { Leading, Plane, all_ones, ends_in_zeros, has_one, with_digit }
import ./walks { Digits, ValueCount, bit_of, max_list_size }

// The base 2 logarithm of a region's size. No Size is over 2^56, and this limit lets the compiler
// see that adding a region's size to an index can't overflow.
type Level = u8 where it <= 56

// Each question is about the current plane, and begins at the cursor.
type Question = digit | any_one_before(Size) | sign

pub type PlainWalk {
  // Each value's magnitude, with zeros for the digits that haven't come.
  known: List<u64>,
  is_negative: List<Bool>,
  // The level of the region that starts at each index. The last one stops at the array's end.
  levels: List<Level>,
  // This includes the current plane, which the values before the cursor have had already.
  planes_left: Digits,
  cursor: Size,
  // During a search, some value from the cursor up to here has a 1 in the current plane.
  search_end: Size?,
  // The index just after the last value that hasn't had a 1, or 0 if they all have.
  zeros_end: Size,
}
  where is_negative.size == known.size and levels.size == known.size and zeros_end <= known.size,
    if planes_left == 0 { cursor == 0 } else { cursor < known.size },
    if search_end is some(end) { planes_left > 0 and cursor < end <= known.size }
  claim every index, known in @known { ends_in_zeros(known, @missing_digits(index)) }
  claim every index in @zeros_end..@known.size { @known[index] != 0 }
  claim @zeros_end == 0 or @known[@zeros_end - 1] == 0

// Starts with `size` values, of which it's only known that no magnitude has over `planes` digits.
pub fn PlainWalk.new(size: ValueCount, planes: Digits) -> PlainWalk {
  claim result.size() == size
  claim every values: List<Int> {
    if values.size == size and values.all(value => plain_digits.fits(value, planes)) {
      result.is_true_of(values)
    }
  }

  var levels = List.filled(size, Level(0))
  if size > 0 { levels[0] = Level((size - 1).bit_width()) }

  PlainWalk {
    known: List.filled(size, u64(0)),
    is_negative: List.filled(size, false),
    levels,
    planes_left: if size == 0 { 0 } else { planes },
    cursor: 0,
    search_end: none,
    zeros_end: size,
  }
}

pub fn PlainWalk.size(self) -> Size { @known.size }

pub fn PlainWalk.is_complete(self) -> Bool { @planes_left == 0 }

pub fn PlainWalk.estimate_at(self, index: Size) -> Estimate {
  require index < @size()

  @leading(index).estimate()
}

// Returns the largest error bound of any estimate.
pub fn PlainWalk.error_bound(self) -> u64 {
  claim every index in 0..@size() { @estimate_at(index).error_bound() <= result } by {
    // No estimate is worse than the one at the cursor, or a later one that hasn't had a 1.
    plain_digits.compare_errors(@leading(index), @leading(max(@cursor, @zeros_end - 1)))
  }

  claim result == 0 or any index in 0..@size() { @estimate_at(index).error_bound() == result }
  claim (result == 0) == @is_complete()

  if @is_complete() { return 0 }

  // The values from the cursor on are a plane behind. Of those, one that hasn't had a 1 has the
  // widest interval, since it could have either sign.
  if @zeros_end > @cursor and @planes_left < 64 {
    all_ones(@planes_left)
  } else {
    u64(1) << (@planes_left - 1)
  }
}

// Takes eight answers, from the highest bit down. Any after the last question are padding.
pub fn PlainWalk.read_byte(edit self, byte: u8) {
  claim @extends(old self)
  claim self == (old self).after_byte(byte)

  if @asks_for_eight_digits() { return @learn_eight_digits(byte) }

  for i in 0..8 {
    // write_byte's loop keeps the same invariant, which is why the two sides stay in step.
    invariant self == (old self).after_bits(byte, i)

    if not @is_complete() { @learn(bit_of(byte, i)) }
  }
}

// Answers eight questions about the values, and returns the answers as read_byte takes them.
pub fn PlainWalk.write_byte(edit self, values: [Int]) -> u8 {
  require values.size == @size()
  claim @size() == values.size
  claim if (old self).is_true_of(values) { @is_true_of(values) }
  claim self == (old self).after_byte(result)
  claim (old self).is_complete() or @is_ahead_of(old self)

  if @asks_for_eight_digits() {
    digits = eight_digits(values[@cursor..@cursor + 8], @planes_left - 1)
    @learn_eight_digits(digits)
    return digits
  }

  var byte = u8(0)
  for i in 0..8 {
    invariant self == (old self).after_bits(byte, i)
    invariant i == 0 or (old self).is_complete() or @is_ahead_of(old self)
    invariant every later in i..8 { not bit_of(byte, later) }

    if not @is_complete() {
      answer = @true_answer(values)
      spec earlier = byte
      byte |= u8(answer) << (7 - i)
      proof later_bits_are_ignored(old self, earlier, byte, i)
      @learn(answer)
    }
  }

  byte
}

fn PlainWalk.leading(self, index: Size) -> Leading {
  require index < @size()

  Leading {
    known: @known[index],
    is_negative: @is_negative[index],
    missing: @missing_digits(index),
  }
}

fn PlainWalk.missing_digits(self, index: Size) -> Digits {
  if index < @cursor { @planes_left - 1 } else { @planes_left }
}

fn PlainWalk.question(self) -> Question {
  require not @is_complete()

  if @known[@cursor] != 0 { return :digit }
  match @search_end {
    none => :any_one_before(min(@cursor + (1 << @levels[@cursor]), @size()))
    some(end) if end == @cursor + 1 => :sign
    some(end) => :any_one_before(@cursor + (1 << level_of_half(end - @cursor)))
  }
}

// A region splits at the largest power of two that leaves something in its second half.
fn level_of_half(size: Size) -> Level {
  require size >= 2

  Level((size - 1).bit_width() - 1)
}

fn PlainWalk.true_answer(self, values: [Int]) -> Bool {
  require not @is_complete(), values.size == @size()

  plane = @planes_left - 1
  match @question() {
    :digit => has_one(values[@cursor], plane)
    :any_one_before(end) => values[@cursor..end].any(value => has_one(value, plane))
    :sign => values[@cursor] < 0
  }
}

// Records the answer to the current question. Either answer is possible for any question.
fn PlainWalk.learn(edit self, answer: Bool) {
  require not @is_complete()
  claim @extends(old self) and @is_ahead_of(old self)
  claim every values: List<Int> {
    if (old self).is_true_of(values) and answer == (old self).true_answer(values) {
      @is_true_of(values)
    }
  }

  match @question() {
    :digit => {
      @learn_digit(answer, @is_negative[@cursor])
      proof digit_answer(self, old self, answer, (old @is_negative)[old @cursor])
    }
    :sign => {
      @learn_digit(true, answer)
      proof digit_answer(self, old self, true, answer)
    }
    :any_one_before(end) => {
      @learn_region(end, answer)
      proof region_answer(self, old self, end, answer)
    }
  }
}

// Adds a digit to the value at the cursor, and moves past it.
fn PlainWalk.learn_digit(edit self, is_one: Bool, is_negative: Bool) {
  require not @is_complete()
  claim @has_digit_answer(old self, is_one, is_negative) and @is_ahead_of(old self)

  (index, plane) = (@cursor, @planes_left - 1)
  @search_end = none
  @move_to(index + 1)
  @known[index] = with_digit(@known[index], plane, is_one)
  @is_negative[index] = is_negative

  // zeros_end only moves down, so all of these scans together pass over the array once.
  if index + 1 == @zeros_end {
    @zeros_end = (@known[..=index].find_last_where(known => known == 0) else -1) + 1
  }

  // Naming the new digit brings in the lemmas about adds_digit.
  prove Leading {
    known: @known[index],
    is_negative: (old @is_negative)[index],
    missing: plane,
  }.adds_digit((old self).leading(index), is_one)
}

// Records whether any value from the cursor up to `end` has a 1.
fn PlainWalk.learn_region(edit self, end: Size, any_one: Bool) {
  require not @is_complete(), @cursor < end <= @size()
  require if @search_end is some(search_end) { end < search_end }
  claim @has_region_answer(old self, end, any_one) and @is_ahead_of(old self)

  if @search_end is some(search_end) {
    level = level_of_half(search_end - @cursor)
    @levels[@cursor] = level
    @levels[end] = level
  }

  // If a search's first half has no 1, the second half must, so the search just goes on there.
  if any_one { @search_end = end } else { @move_to(end) }
}

// Says whether the next eight questions are all for digits. In the lower planes they nearly always
// are, and a whole byte can then be handled at once.
fn PlainWalk.asks_for_eight_digits(self) -> Bool {
  not @is_complete()
    and @cursor + 8 <= @size()
    and @known[@cursor..@cursor + 8].all(known => known != 0)
}

inline fn eight_digits(values: [Int], plane: Plane) -> u8 {
  require values.size == 8
  claim every i in 0..8 { bit_of(result, i) == has_one(values[i], plane) }

  var byte = u8(0)
  for i in 0..8 { byte |= u8(has_one(values[i], plane)) << (7 - i) }
  byte
}

fn PlainWalk.learn_eight_digits(edit self, byte: u8) {
  require not @is_complete(), @cursor + 8 <= @size()

  // This spells out asks_for_eight_digits(), as a call here would break strict importers.
  proved require every index in @cursor..@cursor + 8 { @known[index] != 0 }
  claim every values: List<Int> {
    if (old self).is_true_of(values) and every i in 0..8 {
      bit_of(byte, i) == has_one(values[old @cursor + i], old @planes_left - 1)
    } {
      @is_true_of(values)
    }
  }

  claim @extends(old self) and @is_ahead_of(old self)

  (start, plane) = (@cursor, @planes_left - 1)
  @search_end = none
  @move_to(start + 8)
  add_eight_digits(edit @known[start..start + 8], plane, byte)
  prove every i in start..start + 8 {
    Leading { known: @known[i], is_negative: @is_negative[i], missing: plane }.adds_digit(
      (old self).leading(i),
      bit_of(byte, i - start),
    )
  }
}

inline fn add_eight_digits(edit known: [u64], plane: Plane, byte: u8) {
  require known.size == 8
  claim every i in 0..8 {
    known[i] == with_digit((old known)[i], plane, bit_of(byte, i))
  }

  for i in 0..8 { known[i] = with_digit(known[i], plane, bit_of(byte, i)) }
}

// Moves the cursor forward, or to the start of the next plane if this one is finished.
fn PlainWalk.move_to(edit self, index: Size) {
  require not @is_complete(), @cursor < index <= @size()
  require if @search_end is some(end) { index < end }

  if index < @size() { @cursor = index } else { (@cursor, @planes_left) = (0, @planes_left - 1) }
  prove every i in old @cursor..index {
    Leading { ..(old self).leading(i), missing: old @planes_left - 1 }.adds_digit(
      (old self).leading(i),
      false,
    )
  }
}
