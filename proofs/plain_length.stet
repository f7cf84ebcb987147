// Counts a plain walk's answers. Each one passes a region, splits one, or begins a search, and each
// search ends at a value's first 1. So a walk that finds few values has few regions, and takes few
// answers.

part of plain_walk

spec fn count_starts(starts: [Bool]) -> Int { starts.count(is_start => is_start) }

spec fn count_found(known: [u64]) -> Int { known.count(digits => digits != 0) }

proof fn finds_no_more(a: [u64], b: [u64]) {
  require a.size == b.size,
    every index in 0..a.size {
      if a[index] != 0 { b[index] != 0 }
    }

  claim count_found(a) <= count_found(b)
}

// The searches that have begun.
spec fn PlainWalk.searches(self) -> Int { count_found(@known) + Int(@search_end is not none) }

// Whether no search has split regions more than `depth` times, counting the splits that the current
// one may still make.
spec fn PlainWalk.has_few_regions(self, starts: [Bool], depth: Digits) -> Bool {
  to_come = if @search_end is none { 0 } else { Int(@levels[@cursor]) }
  (every level in @levels { level <= depth })
    and count_starts(starts) - 1 + to_come <= @searches() * depth
}

// The regions behind the cursor, as if they had been the same ones in every plane so far.
spec fn PlainWalk.regions_passed(self, starts: [Bool], planes: Digits) -> Int {
  opaque

  require starts.size == @size()

  (planes - @planes_left) * count_starts(starts) + count_starts(starts[..@cursor])
}

// Whether this is where a move of the earlier walk's cursor to `index` leads.
spec fn PlainWalk.has_moved_to(self, earlier: PlainWalk, index: Int) -> Bool {
  @size() == earlier.size()
    and earlier.cursor <= index <= @size()
    and (@planes_left, @cursor)
      == (if index < @size() { (earlier.planes_left, index) } else { (earlier.planes_left - 1, 0) })
}

proof fn move_passes_regions(
  later: PlainWalk,
  earlier: PlainWalk,
  index: Int,
  starts: [Bool],
  planes: Digits,
) {
  require later.has_moved_to(earlier, index), starts.size == earlier.size()

  claim later.regions_passed(starts, planes)
    == earlier.regions_passed(starts, planes) + count_starts(starts[earlier.cursor..index])
}

// The most answers that it can have taken to get here, from a walk that began with `planes`.
spec fn PlainWalk.most_answers(self, starts: [Bool], planes: Digits) -> Int {
  require starts.size == @size()

  splits = count_starts(starts) - 1
  @regions_passed(starts, planes) + splits + @searches()
}

// Whether this many answers could have led here, if the regions start at these places.
spec fn PlainWalk.accounts_for(
  self,
  answers: Int,
  starts: [Bool],
  planes: Digits,
  depth: Digits,
) -> Bool {
  opaque

  @has_regions(starts)
    and @has_few_regions(starts, depth)
    and @planes_left <= planes
    and answers <= @most_answers(starts, planes)
}

proof fn answer_keeps_regions_few(walk: PlainWalk, starts: [Bool], answer: Bool, depth: Digits) {
  require not walk.is_complete(), walk.has_regions(starts), walk.has_few_regions(starts, depth)

  claim walk.after_answer(answer).has_few_regions(walk.starts_after_answer(starts), depth)
}

proof fn answer_counts(walk: PlainWalk, starts: [Bool], answer: Bool, planes: Digits) {
  require not walk.is_complete(), walk.has_regions(starts), walk.planes_left <= planes

  claim walk.after_answer(answer).most_answers(walk.starts_after_answer(starts), planes)
    > walk.most_answers(starts, planes)

  spec next = walk.after_answer(answer)
  spec next_starts = walk.starts_after_answer(starts)
  spec is_split = walk.search_end is some(end) and end > walk.cursor + 1
  spec reached = if walk.question() is :any_one_before(end) {
    if answer { walk.cursor } else { end }
  } else {
    walk.cursor + 1
  }

  // A split adds a region, a move passes one, and an answer that does neither begins a search.
  prove count_starts(next_starts) == count_starts(starts) + Int(is_split)
  prove next_starts[..walk.cursor] == starts[..walk.cursor]
  prove walk.regions_passed(next_starts, planes) >= walk.regions_passed(starts, planes)
  move_passes_regions(next, walk, reached, next_starts, planes)
  prove if reached > walk.cursor { count_starts(next_starts[walk.cursor..reached]) >= 1 }
  prove next.searches() == walk.searches() + Int(walk.search_end is none and reached == walk.cursor)
}

proof fn answer_is_accounted(
  walk: PlainWalk,
  answer: Bool,
  answers: Int,
  starts: [Bool],
  planes: Digits,
  depth: Digits,
) {
  require not walk.is_complete(), walk.accounts_for(answers, starts, planes, depth)

  claim walk.after_answer(answer)
    .accounts_for(answers + 1, walk.starts_after_answer(starts), planes, depth)

  answer_keeps_regions(walk, starts, answer)
  answer_keeps_regions_few(walk, starts, answer, depth)
  answer_counts(walk, starts, answer, planes)
}

// Eight digits pass eight regions of one value each, and find nothing new.
proof fn eight_digits_are_accounted(
  walk: PlainWalk,
  byte: u8,
  answers: Int,
  starts: [Bool],
  planes: Digits,
  depth: Digits,
) {
  require walk.asks_for_eight_digits(), walk.accounts_for(answers, starts, planes, depth)

  claim walk.after_byte(byte).accounts_for(answers + 8, starts, planes, depth)

  spec next = walk.after_byte(byte)
  spec (start, end) = (walk.cursor, walk.cursor + 8)
  prove walk.search_end is none and next.search_end is none and next.levels == walk.levels
  prove next.has_moved_to(walk, end)
  prove every index in 0..walk.size() { (next.known[index] != 0) == (walk.known[index] != 0) }
  finds_no_more(next.known, walk.known)
  finds_no_more(walk.known, next.known)
  prove every index in start..end { starts[index] }
  prove is_next_start(starts, end - 1, end)
  prove count_starts(starts[start..end]) == 8
  move_passes_regions(next, walk, end, starts, planes)
  prove next.has_regions(starts)
}

// Whether this many answers could have led here from a new walk with `planes`, whose first region
// can be halved `depth` times.
pub spec fn PlainWalk.can_have_taken(self, answers: Int, planes: Digits, depth: Digits) -> Bool {
  opaque

  any starts: List<Bool> { @accounts_for(answers, starts, planes, depth) }
}

pub proof fn new_walk_took_none(size: Size, planes: Digits, depth: Digits) {
  require 0 < size <= max_list_size, size <= 1 << depth

  claim PlainWalk.new(size, planes).can_have_taken(0, planes, depth)

  spec starts = range_list(0, size).map(index => index == 0)
  prove count_starts(starts[1..]) == 0
  prove PlainWalk.new(size, planes).accounts_for(0, starts, planes, depth)
}

proof fn answer_takes_one(
  walk: PlainWalk,
  answer: Bool,
  answers: Int,
  planes: Digits,
  depth: Digits,
) {
  require not walk.is_complete(), walk.can_have_taken(answers, planes, depth)

  claim walk.after_answer(answer).can_have_taken(answers + 1, planes, depth)

  prove every starts: List<Bool> {
    if walk.accounts_for(answers, starts, planes, depth) {
      walk.after_answer(answer).can_have_taken(answers + 1, planes, depth)
    }
  } by {
    answer_is_accounted(walk, answer, answers, starts, planes, depth)
  }
}

proof fn bits_take_answers(
  walk: PlainWalk,
  byte: u8,
  count: Int,
  answers: Int,
  planes: Digits,
  depth: Digits,
) {
  require not walk.is_complete(), walk.can_have_taken(answers, planes, depth), 0 <= count <= 8

  spec next = walk.after_bits(byte, count)
  claim next.can_have_taken(answers + (if next.is_complete() { 1 } else { count }), planes, depth)

  if count > 0 {
    bits_take_answers(walk, byte, count - 1, answers, planes, depth)
    spec before = walk.after_bits(byte, count - 1)
    if not before.is_complete() {
      answer_takes_one(before, bit_of(byte, count - 1), answers + count - 1, planes, depth)
    }
  }
}

// Each byte has eight answers, except that the last may have as few as one.
pub proof fn byte_takes_answers(
  walk: PlainWalk,
  byte: u8,
  answers: Int,
  planes: Digits,
  depth: Digits,
) {
  require not walk.is_complete(), walk.can_have_taken(answers, planes, depth)

  spec next = walk.after_byte(byte)
  claim next.can_have_taken(answers + (if next.is_complete() { 1 } else { 8 }), planes, depth)

  if walk.asks_for_eight_digits() {
    prove every starts: List<Bool> {
      if walk.accounts_for(answers, starts, planes, depth) {
        next.can_have_taken(answers + 8, planes, depth)
      }
    } by {
      eight_digits_are_accounted(walk, byte, answers, starts, planes, depth)
    }
  } else {
    bits_take_answers(walk, byte, 8, answers, planes, depth)
  }
}

// The values that have a 1 before their last `ignored` digits.
spec fn count_large(values: [Int], ignored: Digits) -> Int {
  values.count(value => not (-(1 << ignored) < value < 1 << ignored))
}

// The most answers that a walk through these values takes before its last `ignored` planes.
pub spec fn answer_limit(values: [Int], planes: Digits, depth: Digits, ignored: Digits) -> Int {
  large = count_large(values, ignored)
  regions = min(values.size, 1 + large * depth)
  (planes - ignored) * regions + (regions - 1) + large
}

proof fn searches_only_for_large(walk: PlainWalk, values: [Int], starts: [Bool], ignored: Digits) {
  require walk.planes_left > ignored, walk.is_true_of(values), walk.has_regions(starts)

  claim walk.searches() <= count_large(values, ignored)

  prove every index in 0..walk.size() {
    if walk.known[index] != 0 { not (-(1 << ignored) < values[index] < 1 << ignored) }
  } by {
    plain_digits.found_is_large(walk.leading(index), values[index], ignored)
  }

  // A search is on its way to one more large value, which hasn't been found yet.
  prove every index in walk.cursor..(walk.search_end else walk.cursor) {
    if has_one(values[index], walk.planes_left - 1) {
      walk.searches() <= count_large(values, ignored)
    }
  } by {
    if has_one(values[index], walk.planes_left - 1) {
      prove is_next_start(starts, walk.cursor, walk.region_end(walk.cursor))
    }
  }
}

proof fn few_answers_before_ignored(
  walk: PlainWalk,
  values: [Int],
  answers: Int,
  starts: [Bool],
  planes: Digits,
  depth: Digits,
  ignored: Digits,
) {
  require walk.planes_left > ignored, walk.is_true_of(values)
  require walk.accounts_for(answers, starts, planes, depth)

  claim answers < answer_limit(values, planes, depth, ignored)

  searches_only_for_large(walk, values, starts, ignored)

  // The region at the cursor is still to be passed, in a plane that isn't ignored.
  prove walk.regions_passed(starts, planes) < (planes - ignored) * count_starts(starts)
}

pub proof fn walk_is_short(
  walk: PlainWalk,
  values: [Int],
  answers: Int,
  planes: Digits,
  depth: Digits,
  ignored: Digits,
) {
  require walk.planes_left > ignored, walk.is_true_of(values)
  require walk.can_have_taken(answers, planes, depth)

  claim ignored < planes and answers < answer_limit(values, planes, depth, ignored)

  prove every starts: List<Bool> {
    if walk.accounts_for(answers, starts, planes, depth) {
      answers < answer_limit(values, planes, depth, ignored)
    }
  } by {
    few_answers_before_ignored(walk, values, answers, starts, planes, depth, ignored)
  }
}
