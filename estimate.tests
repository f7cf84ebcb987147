test "the error bound is the distance to the further end" {
  expect Estimate { value: 43, low: 40, high: 47 }.error_bound() == 4
  expect Estimate { value: -43, low: -47, high: -40 }.error_bound() == 4
  expect Estimate { value: 0, low: Int.min_value(), high: Int.max_value() }.error_bound()
    == u64(1) << 63
}
