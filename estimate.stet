// What a decoder shows of the values, for either kind of stream.

must not panic

// The numbers from low to high, inclusive.
pub data ValueRange { low: Int, high: Int } where low <= high

// The true value is between low and high, inclusive, and value is the middle of that interval.
pub data Estimate { value: Int, low: Int, high: Int } where low <= value <= high

// Returns the furthest that the true value can be from the estimate. That's a u64 because it's
// 2^63 when nothing is known.
pub fn Estimate.error_bound(self) -> u64 { u64(max(i128(@high) - @value, i128(@value) - @low)) }

pub spec fn Estimate.is_inside(self, other: Estimate) -> Bool {
  other.low <= @low and @high <= other.high
}

// Whether no other number in the interval is nearer to its middle.
pub spec fn Estimate.is_in_middle(self) -> Bool { -1 <= @low + @high - 2 * @value <= 1 }

// Whether this is the middle value that a plain stream gives the true one. Of two, that's the one
// nearer to zero, as `/` rounds, but it's the lower one for the lowest Int once its sign is known.
pub spec fn Estimate.is_middle_for(self, true_value: Int) -> Bool {
  is_lowest = true_value == Int.min_value() and @high < 0
  @value == (if is_lowest { (@low + @high).floor_div(2) } else { (@low + @high) / 2 })
}
