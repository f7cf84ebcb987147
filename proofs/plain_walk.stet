// The terms that the plain walk's claims use, and lemmas about them.

part of plain_walk

// Whether this walk has all the digits that an earlier one had.
pub spec fn PlainWalk.extends(self, earlier: PlainWalk) -> Bool {
  @size() == earlier.size()
    and every index in 0..@size() { @leading(index).extends(earlier.leading(index)) }
}

// The planes that are left, the values left in this plane, and the size of the search. Each answer
// makes one of them smaller, and leaves those before it alone.
pub spec fn PlainWalk.work_left(self) -> (Int, Int, Int) {
  (@planes_left, @size() - @cursor, (@search_end else @size() + 1) - @cursor)
}

pub spec fn PlainWalk.is_ahead_of(self, earlier: PlainWalk) -> Bool {
  @work_left() < earlier.work_left()
}

pub proof fn intervals_narrow(later: PlainWalk, earlier: PlainWalk) {
  require later.extends(earlier)

  claim every index in 0..later.size() {
    later.estimate_at(index).is_inside(earlier.estimate_at(index))
  } by {
    plain_digits.more_digits_narrow(later.leading(index), earlier.leading(index))
  }
}

pub proof fn error_fits_planes(walk: PlainWalk, planes: Digits) {
  claim if walk.planes_left <= planes { walk.error_bound() < 1 << planes }
}

// Whether all that the walk knows is true of these values.
pub spec fn PlainWalk.is_true_of(self, values: [Int]) -> Bool {
  @size() == values.size
    and (every index in 0..@size() { @leading(index).is_true_of(values[index]) })
    and if @search_end is some(end) {
      any index in @cursor..end { has_one(values[index], @planes_left - 1) }
    }
}

pub proof fn intervals_hold_values(walk: PlainWalk, values: [Int]) {
  require walk.is_true_of(values)

  claim every index, value in values {
    walk.estimate_at(index).low <= value <= walk.estimate_at(index).high
  } by {
    plain_digits.true_digits_hold_value(walk.leading(index), value)
  }
}

pub proof fn estimates_are_middles(walk: PlainWalk, values: [Int]) {
  require walk.is_true_of(values)

  claim every index, value in values { walk.estimate_at(index).is_middle_for(value) } by {
    plain_digits.true_digits_give_middle(walk.leading(index), value)
  }
}

// Whether this is the earlier walk, with one more digit of the value that was at its cursor.
spec fn PlainWalk.has_digit_answer(
  self,
  earlier: PlainWalk,
  is_one: Bool,
  is_negative: Bool,
) -> Bool {
  plane = earlier.planes_left - 1
  @size() == earlier.size() and plane >= 0 and @search_end is none and every index in 0..@size() {
    was = earlier.leading(index)
    @leading(index)
      == (if index == earlier.cursor {
        Leading { known: with_digit(was.known, plane, is_one), is_negative, missing: plane }
      } else {
        was
      })
  }
}

proof fn digit_answer(later: PlainWalk, earlier: PlainWalk, is_one: Bool, is_negative: Bool) {
  spec at = earlier.cursor

  require later.has_digit_answer(earlier, is_one, is_negative)
  require earlier.known[at] == 0 or is_negative == earlier.is_negative[at]

  claim later.extends(earlier)
  claim every values: List<Int> {
    if earlier.is_true_of(values)
        and is_one == has_one(values[at], earlier.planes_left - 1)
        and is_negative == (values[at] < 0) {
      later.is_true_of(values)
    }
  }

  prove later.leading(at).adds_digit(earlier.leading(at), is_one)
}

// Whether this is the earlier walk, with a search begun in a region, or else that region dismissed.
spec fn PlainWalk.has_region_answer(self, earlier: PlainWalk, end: Size, any_one: Bool) -> Bool {
  @size() == earlier.size()
    and earlier.planes_left > 0
    and earlier.cursor < end <= @size()
    and @search_end == (if any_one { some(end) } else { earlier.search_end })
    and (if @search_end is not none {
      @planes_left == earlier.planes_left
        and @cursor == (if any_one { earlier.cursor } else { end })
    })
    and every index in 0..@size() {
      was = earlier.leading(index)
      @leading(index)
        == (if not any_one and earlier.cursor <= index < end {
          Leading { ..was, missing: earlier.planes_left - 1 }
        } else {
          was
        })
    }
}

proof fn region_answer(later: PlainWalk, earlier: PlainWalk, end: Size, any_one: Bool) {
  require later.has_region_answer(earlier, end, any_one)

  claim later.extends(earlier)
  claim every values: List<Int> {
    if earlier.is_true_of(values)
        and any_one
          == any index in earlier.cursor..end { has_one(values[index], earlier.planes_left - 1) } {
      later.is_true_of(values)
    }
  }

  // A dismissed value gains a 0, which is its true digit, and the others stay as they were.
  prove every values: List<Int> {
    every index in 0..min(values.size, later.size()) {
      is_dismissed = not any_one and earlier.cursor <= index < end
      if earlier.leading(index).is_true_of(values[index])
          and not (is_dismissed and has_one(values[index], earlier.planes_left - 1)) {
        later.leading(index).is_true_of(values[index])
      }
    }
  } by {
    plain_digits.true_digit(later.leading(index), earlier.leading(index), false, values[index])
  }
}

// The walk that reading a byte leaves.
pub spec fn PlainWalk.after_byte(self, byte: u8) -> PlainWalk {
  opaque

  if not @asks_for_eight_digits() { return @after_bits(byte, 8) }
  var next = self
  next.learn_eight_digits(byte)
  next
}

spec fn PlainWalk.after_bits(self, byte: u8, count: Int) -> PlainWalk {
  require 0 <= count <= 8

  if count == 0 { return self }
  var next = @after_bits(byte, count - 1)
  if not next.is_complete() { next.learn(bit_of(byte, count - 1)) }
  next
}

proof fn later_bits_are_ignored(walk: PlainWalk, a: u8, b: u8, count: Int) {
  require 0 <= count <= 8, every i in 0..count { bit_of(a, i) == bit_of(b, i) }

  claim walk.after_bits(a, count) == walk.after_bits(b, count)
}
