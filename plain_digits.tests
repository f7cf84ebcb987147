fn estimate_of(known: u64, is_negative: Bool, missing: Digits) -> Estimate {
  Leading { known, is_negative, missing }.estimate()
}

test "estimates, worked by hand" {
  expect estimate_of(0, false, 3) == Estimate { value: 0, low: -7, high: 7 }
  expect estimate_of(0b101_000, false, 3) == Estimate { value: 43, low: 40, high: 47 }
  expect estimate_of(0b101_000, true, 3) == Estimate { value: -43, low: -47, high: -40 }
  expect estimate_of(5, true, 0) == Estimate { value: -5, low: -5, high: -5 }
  expect estimate_of(0, false, 64).error_bound() == u64(1) << 63
}

test "the lowest Int's interval reaches upward, and its estimate is the lower middle value" {
  (known, low) = (u64(1) << 63, Int.min_value())
  expect estimate_of(known, true, 63) == Estimate { value: -(1 << 62) - 1, low, high: -1 }
  expect estimate_of(known, true, 3) == Estimate { value: low + 3, low, high: low + 7 }
  expect estimate_of(known, true, 1) == Estimate { value: low, low, high: low + 1 }
  expect estimate_of(known, true, 0) == Estimate { value: low, low, high: low }
}

fn check_leading_digits(value: Int, missing: Digits) {
  shown = estimate_of(magnitude_of(value) & ~all_ones(missing), value < 0, missing)
  expect shown.low <= value <= shown.high
  if missing == 0 { expect shown.low == shown.high }
}

test "a value is inside the interval of its leading digits" (value: Int, missing: Digits) {
  check_leading_digits(value, missing)
}

test "the lowest and highest Ints are inside the intervals of their leading digits" {
  check_leading_digits(each(Int.min_value(), Int.min_value() + 1, Int.max_value()), each(0..=64))
}
