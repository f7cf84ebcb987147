// Counts a smooth walk's bits by its regions. A region only splits if its values aren't all equal,
// so an array of few stretches has few regions, however long the stretches are.

part of smooth_walk

// The number of values from just after `start` up to `end` that differ from the one before them.
pub spec fn count_changes(values: [Int], start: Int, end: Int) -> Int {
  claim result >= 0
  claim if start == 0 and end <= values.size {
    result == range_list(1, end).count(i => values[i] != values[i - 1])
  }

  if start < 0 or end <= start + 1 or end > values.size { return 0 }
  count_changes(values, start, end - 1) + Int(values[end - 1] != values[end - 2])
}

proof fn changes_add_up(values: [Int], start: Int, middle: Int, end: Int) {
  require 0 <= start < middle < end <= values.size

  claim count_changes(values, start, middle) + count_changes(values, middle, end)
    <= count_changes(values, start, end)

  if end > middle + 1 { changes_add_up(values, start, middle, end - 1) }
}

// The splits that it takes to leave a region's values in regions that have no change.
spec fn splits_needed(values: [Int], start: Int, end: Int) -> Int {
  decreases max(end - start, 0)
  claim result >= 0

  if end <= start + 1 or count_changes(values, start, end) == 0 { return 0 }
  middle = (start + end) / 2
  1 + splits_needed(values, start, middle) + splits_needed(values, middle, end)
}

proof fn changes_need_few_splits(values: [Int], start: Int, end: Int, depth: Digits) {
  require 0 <= start <= end <= values.size, end - start <= 1 << depth

  claim splits_needed(values, start, end) <= count_changes(values, start, end) * depth

  if end > start + 1 {
    spec middle = (start + end) / 2
    changes_add_up(values, start, middle, end)
    changes_need_few_splits(values, start, middle, depth - 1)
    changes_need_few_splits(values, middle, end, depth - 1)
  }
}

spec fn next_start(is_start: [Bool], after: Int) -> Int {
  require 0 <= after < is_start.size
  decreases is_start.size - after
  claim after < result <= is_start.size and (result == is_start.size or is_start[result])
  claim every index in after + 1..result { not is_start[index] }

  if after + 1 == is_start.size or is_start[after + 1] {
    after + 1
  } else {
    next_start(is_start, after + 1)
  }
}

// The splits that all of the regions from `start` on need.
spec fn splits_to_come(values: [Int], is_start: [Bool], start: Int) -> Int {
  decreases max(is_start.size - start, 0)
  claim result >= 0

  if not (0 <= start < is_start.size) { return 0 }
  end = next_start(is_start, start)
  splits_needed(values, start, end) + splits_to_come(values, is_start, end)
}

proof fn split_is_used_up(values: [Int], is_start: [Bool], cursor: Int, end: Int, start: Int) {
  require 0 <= cursor, cursor + 1 < end <= is_start.size, end == next_start(is_start, cursor)
  require cursor == 0 or is_start[cursor], count_changes(values, cursor, end) > 0
  require 0 <= start <= cursor or end <= start <= is_start.size
  decreases is_start.size - start

  spec middle = (cursor + end) / 2
  spec split = is_start.with_item_at(middle, true)
  claim splits_to_come(values, split, start)
    == splits_to_come(values, is_start, start) - Int(start <= cursor)

  if start < is_start.size {
    split_is_used_up(values, is_start, cursor, end, next_start(is_start, start))
  }
}

spec fn count_splits(is_start: [Bool]) -> Int { is_start.count(it => it) }

// Whether the cursor is at a whole region, and each region's values have the same interval.
spec fn SmoothWalk.has_regions(self) -> Bool {
  @cursor < @end
    and (@cursor == 0 or @is_start[@cursor])
    and (@end == @size() or @is_start[@end])
    and not @is_start[0]
    and every index in 1..@size() { @is_start[index] or @lows[index] == @lows[index - 1] }
}

// Whether a walk through these values can never get more than this many regions.
pub spec fn SmoothWalk.stays_within(self, regions: Int, values: [Int]) -> Bool {
  opaque

  values.size == @size()
    and @has_regions()
    and (if @question is :misses_middle_half { count_changes(values, @cursor, @end) > 0 })
    and 1 + count_splits(@is_start) + splits_to_come(values, @is_start, 0) <= regions
}

// The most bits that can still come: two for each region in each plane, and two for each split.
pub spec fn SmoothWalk.region_bits_left(self, regions: Int) -> Int {
  opaque

  if @is_complete() { return 0 }
  passed = count_splits(@is_start[..@cursor + 1])
  2 * (@width.bit_width() * regions - passed)
    + 2 * (regions - 1 - count_splits(@is_start))
    - Int(@has_first_bit())
}

proof fn unchanging_region_is_level(walk: SmoothWalk, values: [Int], end: Int) {
  require walk.has_regions(), values.size == walk.size(), walk.cursor < end <= walk.end
  require count_changes(values, walk.cursor, end) == 0

  claim every index in walk.cursor..end {
    values[index] == values[walk.cursor] and walk.lows[index] == walk.lows[walk.cursor]
  }

  if end > walk.cursor + 1 { unchanging_region_is_level(walk, values, end - 1) }
}

proof fn true_bit_keeps_regions_few(walk: SmoothWalk, values: [Int], regions: Int) {
  require not walk.is_complete(), walk.is_true_of(values), walk.stays_within(regions, values)

  claim walk.after_bit(walk.true_bit(values)).stays_within(regions, values)

  spec next = walk.after_bit(walk.true_bit(values))
  prove next.has_regions()
  if count_changes(values, walk.cursor, walk.end) == 0 {
    // Equal values are all in the lower half, or all in the upper.
    unchanging_region_is_level(walk, values, walk.end)
    prove walk.is_all_in(:lower, values) or walk.is_all_in(:upper, values)
  } else if walk.question is :misses_middle_half and walk.true_bit(values) {
    split_is_used_up(values, walk.is_start, walk.cursor, walk.end, 0)
  }
}

pub proof fn region_bits_remain(walk: SmoothWalk, values: [Int], regions: Int) {
  require not walk.is_complete(), walk.stays_within(regions, values)

  claim walk.region_bits_left(regions) > 0
}

proof fn bit_uses_region_bit(walk: SmoothWalk, bit: Bool, values: [Int], regions: Int) {
  require not walk.is_complete(), walk.stays_within(regions, values)

  spec next = walk.after_bit(bit)
  claim next.is_complete() or next.region_bits_left(regions) < walk.region_bits_left(regions)

  spec passed = count_splits(walk.is_start[..walk.cursor + 1])
  spec next_passed = count_splits(next.is_start[..next.cursor + 1])
  if next.width != walk.width {
    prove next.width.bit_width() * regions == walk.width.bit_width() * regions - regions
  } else if next.cursor != walk.cursor {
    prove count_splits(walk.is_start[walk.cursor + 1..walk.end + 1]) > 0
    prove next_passed > passed
  } else {
    prove next.is_start[..next.cursor + 1] == walk.is_start[..walk.cursor + 1]
  }
}

proof fn true_bits_use_region_bits(walk: SmoothWalk, values: [Int], regions: Int, count: Int) {
  require walk.is_true_of(values), walk.stays_within(regions, values), count >= 0

  spec next = walk.after_true_bits(values, count)
  claim next.is_true_of(values) and next.stays_within(regions, values)
  claim next.is_complete()
    or next.region_bits_left(regions) <= walk.region_bits_left(regions) - count

  if count > 0 {
    true_bits_use_region_bits(walk, values, regions, count - 1)
    spec before = walk.after_true_bits(values, count - 1)
    if not before.is_complete() {
      true_bit_keeps_regions_few(before, values, regions)
      bit_uses_region_bit(before, before.true_bit(values), values, regions)
    }
  }
}

pub proof fn byte_uses_region_bits(walk: SmoothWalk, byte: u8, values: [Int], regions: Int) {
  require walk.is_true_of(values),
    walk.stays_within(regions, values),
    walk.would_write(byte, values)

  spec next = walk.after_byte(byte)
  claim next.stays_within(regions, values)
  claim next.is_complete() or next.region_bits_left(regions) <= walk.region_bits_left(regions) - 8

  byte_has_true_bits(walk, byte, values, 8)
  true_bits_use_region_bits(walk, values, regions, 8)
}

pub proof fn new_walk_has_few_regions(
  values: [Int],
  range: ValueRange,
  digits: Digits,
  depth: Digits,
) {
  require 0 < values.size <= max_list_size,
    values.size <= 1 << depth,
    range.high - range.low < 1 << digits

  spec start = SmoothWalk.new(values.size, range)
  spec regions = 1 + count_changes(values, 0, values.size) * depth
  claim start.stays_within(regions, values)
  claim start.region_bits_left(regions) <= 2 * (digits + 1) * regions

  changes_need_few_splits(values, 0, values.size, depth)
  prove next_start(start.is_start, 0) == values.size and count_splits(start.is_start) == 0
  prove start.width.bit_width() * regions <= digits * regions
}
