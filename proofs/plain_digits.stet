// Facts about one value's digits, so that the plain walk's proofs needn't look at bits.

part of plain_digits

// Whether these digits are the earlier ones, with any number of others after them.
pub spec fn Leading.extends(self, earlier: Leading) -> Bool {
  opaque

  @missing <= earlier.missing
    and @known & ~all_ones(earlier.missing) == earlier.known
    and (earlier.known == 0 or @is_negative == earlier.is_negative)
}

pub proof fn extends_is_transitive(a: Leading, b: Leading, c: Leading) {
  about a.extends(b), b.extends(c)
  claim if a.extends(b) and b.extends(c) { a.extends(c) } by bits
}

pub proof fn extends_itself(a: Leading, b: Leading) {
  about a.extends(b)
  claim if ends_in_zeros(b.known, b.missing)
      and a.known == b.known
      and a.missing == b.missing
      and (a.known == 0 or a.is_negative == b.is_negative) {
    a.extends(b)
  } by bits
}

// Whether these digits are the earlier ones and just one more.
pub spec fn Leading.adds_digit(self, earlier: Leading, is_one: Bool) -> Bool {
  @missing == earlier.missing - 1
    and @known == (if is_one { with_digit(earlier.known, @missing, true) } else { earlier.known })
    and (earlier.known == 0 or @is_negative == earlier.is_negative)
}

pub proof fn digit_extends(later: Leading, earlier: Leading, is_one: Bool) {
  about later.adds_digit(earlier, is_one)
  claim if ends_in_zeros(earlier.known, earlier.missing) and later.adds_digit(earlier, is_one) {
    ends_in_zeros(later.known, later.missing) and later.extends(earlier)
  } by bits
}

pub proof fn more_digits_narrow(later: Leading, earlier: Leading) {
  require later.extends(earlier), ends_in_zeros(later.known, later.missing)

  claim later.estimate().is_inside(earlier.estimate())

  spec furthest = later.known | all_ones(later.missing)
  spec was_furthest = earlier.known | all_ones(earlier.missing)
  prove earlier.known <= later.known <= furthest <= was_furthest by bits
}

proof fn error_of(digits: Leading) {
  require ends_in_zeros(digits.known, digits.missing)

  claim digits.estimate().error_bound()
    == (if digits.missing == 0 {
      0
    } else if digits.known == 0 and digits.missing < 64 {
      (1 << digits.missing) - 1
    } else {
      1 << (digits.missing - 1)
    })
}

// An estimate is no worse than one that lacks more digits, or as many and its sign too.
pub proof fn compare_errors(a: Leading, b: Leading) {
  require ends_in_zeros(a.known, a.missing), ends_in_zeros(b.known, b.missing)

  claim if a.missing < b.missing or (a.missing == b.missing and (a.known != 0 or b.known == 0)) {
    a.estimate().error_bound() <= b.estimate().error_bound()
  }

  // Each error has a closed form.
  error_of(a)

  // And two of those are easy to compare.
  error_of(b)
}

// A proof's numbers have no limit, and the code's functions only take those that fit in an Int.
spec fn is_int(value: Int) -> Bool { Int.min_value() <= value <= Int.max_value() }

// Whether a value's magnitude has no more than this many digits.
pub spec fn fits(value: Int, digits: Digits) -> Bool {
  is_int(value) and magnitude_of(value) <= all_ones(digits)
}

pub spec fn all_digits(value: Int) -> Leading {
  require is_int(value)

  Leading { known: magnitude_of(value), is_negative: value < 0, missing: 0 }
}

// Whether these are the value's own leading digits, and its own sign.
pub spec fn Leading.is_true_of(self, value: Int) -> Bool {
  opaque

  is_int(value) and all_digits(value).extends(self)
}

pub proof fn zeros_are_true(digits: Leading, value: Int) {
  about digits.is_true_of(value)
  claim if digits.known == 0 and fits(value, digits.missing) { digits.is_true_of(value) } by bits
}

pub proof fn true_sign(digits: Leading, value: Int) {
  about digits.is_true_of(value)
  claim if digits.is_true_of(value) and digits.known != 0 {
    digits.is_negative == (value < 0)
  } by bits

  claim if digits.is_true_of(value) and digits.known == 0 { fits(value, digits.missing) } by bits
}

pub proof fn true_digit(later: Leading, earlier: Leading, is_one: Bool, value: Int) {
  about later.adds_digit(earlier, is_one), earlier.is_true_of(value)
  claim if earlier.is_true_of(value)
      and later.adds_digit(earlier, is_one)
      and is_one == has_one(value, later.missing)
      and (not is_one or later.is_negative == (value < 0)) {
    later.is_true_of(value)
  } by bits
}

pub proof fn true_digits_hold_value(digits: Leading, value: Int) {
  require digits.is_true_of(value)

  claim digits.estimate().low <= value <= digits.estimate().high

  more_digits_narrow(all_digits(value), digits)
}

pub proof fn true_digits_give_middle(digits: Leading, value: Int) {
  require digits.is_true_of(value)

  claim digits.estimate().is_middle_for(value)
}

pub proof fn found_is_large(digits: Leading, value: Int, ignored: Digits) {
  claim if digits.is_true_of(value) and digits.known != 0 and ignored <= digits.missing {
    not (-(1 << ignored) < value < 1 << ignored)
  }
}
