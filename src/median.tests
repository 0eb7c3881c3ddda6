test "the median is the middle of the sorted values" (first: u8, others: List<u8>) {
  values = (others + [first]).map(n => F64(n))
  in_order = values.sorted()
  expect median(values) == (in_order[(in_order.size - 1) / 2] + in_order[in_order.size / 2]) / 2.0
}

test "two values whose sum overflows still have a median" {
  top = F64.max_value()
  expect median([top, 1.0, top, 0.75 * top]) == top
}
