// Facts about one value's digits, so that the walk's proofs needn't look at bits.

part of estimate

pub spec fn ends_in_zeros(known: u64, count: Digits) -> Bool {
  opaque

  known & all_ones(count) == 0
}

// Whether these digits are the earlier ones, with any number of others after them.
pub spec fn Leading.extends(self, earlier: Leading) -> Bool {
  opaque

  @missing <= earlier.missing
    and @known & ~all_ones(earlier.missing) == earlier.known
    and (earlier.known == 0 or @is_negative == earlier.is_negative)
}

pub proof fn extends_is_transitive(a: Leading, b: Leading, c: Leading) {
  about a.extends(b), b.extends(c)
  claim if a.extends(b) and b.extends(c) { a.extends(c) } by bits
}

pub proof fn extends_itself(a: Leading, b: Leading) {
  about a.extends(b)
  claim if ends_in_zeros(b.known, b.missing)
      and a.known == b.known
      and a.missing == b.missing
      and (a.known == 0 or a.is_negative == b.is_negative) {
    a.extends(b)
  } by bits
}

// Whether these digits are the earlier ones and just one more.
pub spec fn Leading.adds_digit(self, earlier: Leading, is_one: Bool) -> Bool {
  @missing == earlier.missing - 1
    and @known == (if is_one { with_digit(earlier.known, @missing, true) } else { earlier.known })
    and (earlier.known == 0 or @is_negative == earlier.is_negative)
}

pub proof fn digit_extends(later: Leading, earlier: Leading, is_one: Bool) {
  about later.adds_digit(earlier, is_one)
  claim if ends_in_zeros(earlier.known, earlier.missing) and later.adds_digit(earlier, is_one) {
    ends_in_zeros(later.known, later.missing) and later.extends(earlier)
  } by bits
}

pub proof fn more_digits_narrow(later: Leading, earlier: Leading) {
  require later.extends(earlier), ends_in_zeros(later.known, later.missing)

  claim later.estimate().is_inside(earlier.estimate())

  spec furthest = later.known | all_ones(later.missing)
  spec was_furthest = earlier.known | all_ones(earlier.missing)
  prove ends_in_zeros(earlier.known, earlier.missing) by bits
  prove earlier.known <= later.known <= furthest <= was_furthest by bits
  prove earlier.known == 0 or (earlier.known < 1 << 63) == (was_furthest < 1 << 63) by bits
}

proof fn error_of(digits: Leading) {
  require ends_in_zeros(digits.known, digits.missing)

  claim digits.estimate().error_bound()
    == (if digits.missing == 0 {
      0
    } else if digits.known == 0 and digits.missing < 64 {
      (1 << digits.missing) - 1
    } else {
      1 << (digits.missing - 1)
    })

  spec furthest = digits.known | all_ones(digits.missing)
  prove furthest == digits.known + all_ones(digits.missing) by bits
  prove digits.known == 0 or (digits.known < 1 << 63) == (furthest < 1 << 63) by bits
}

// An estimate is no worse than one that lacks more digits, or as many and its sign too.
pub proof fn compare_errors(a: Leading, b: Leading) {
  require ends_in_zeros(a.known, a.missing), ends_in_zeros(b.known, b.missing)

  claim if a.missing < b.missing or (a.missing == b.missing and (a.known != 0 or b.known == 0)) {
    a.estimate().error_bound() <= b.estimate().error_bound()
  }

  error_of(a)
  error_of(b)
}
