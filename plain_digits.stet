// What the leading binary digits of one value say about it, in a plain stream.

part proofs/plain_digits

must not panic

import ./estimate { Estimate }
import ./walks { Digits }

// A digit's position, where 0 is the ones.
pub type Plane = Int where 0 <= it < 64

pub fn magnitude_of(value: Int) -> u64 {
  if value < 0 { u64(0) -% u64.wrap(value) } else { u64(value) }
}

pub fn has_one(value: Int, plane: Plane) -> Bool { (magnitude_of(value) >> plane) & 1 == 1 }

// Returns the largest number that has this many digits.
pub fn all_ones(digits: Digits) -> u64 {
  if digits == 64 { u64.max_value() } else { (u64(1) << digits) - 1 }
}

// This can't go in proofs/, since a claim on PlainWalk uses it, and importers need those.
pub spec fn ends_in_zeros(known: u64, count: Digits) -> Bool {
  opaque

  known & all_ones(count) == 0
}

pub fn with_digit(known: u64, plane: Plane, is_one: Bool) -> u64 { known | (u64(is_one) << plane) }

// A value's magnitude except for its last `missing` digits, which are zeros in `known`. The sign
// only counts if `known` isn't 0, as it isn't sent until then.
pub data Leading { known: u64, is_negative: Bool, missing: Digits }

pub fn Leading.estimate(self) -> Estimate {
  require @known & all_ones(@missing) == 0
  claim (result.low == result.high) == (@missing == 0)
  claim result.is_in_middle()

  // Once the sign is known, the interval has just the numbers that the missing digits could make.
  claim if @known != 0 { result.high - result.low + 1 == 1 << @missing }

  if @known == 0 {
    if @missing == 64 {
      return Estimate { value: 0, low: Int.min_value(), high: Int.max_value() }
    }

    reach = Int(all_ones(@missing))
    return Estimate { value: 0, low: -reach, high: reach }
  }

  // Only the lowest Int has a magnitude of 2^63, and wrapping turns that magnitude back into it.
  // Its interval then reaches upward, so that it stays among the Ints and has the usual width.
  nearest = Int.wrap(@known)
  furthest = Int.wrap(@known | all_ones(@missing))
  middle = nearest + (furthest - nearest) / 2
  if @is_negative and nearest > 0 {
    Estimate { value: -middle, low: -furthest, high: -nearest }
  } else {
    Estimate { value: middle, low: nearest, high: furthest }
  }
}
