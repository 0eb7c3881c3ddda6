test "the median is the middle of the sorted values" (first: u8, others: List<u8>) {
  var values = (others + [first]).map(n => F64(n))
  in_order = values.sorted()
  expect median(edit values)
    == (in_order[(in_order.size - 1) / 2] + in_order[in_order.size / 2]) / 2.0
}
