import sorted

pub spec fn are_finite(values: [F64]) -> Bool {
  every value in values { value.is_finite() }
}

// Whether at most half of the values are below `middle`, and at most half are above it.
pub spec fn is_median(values: [F64], middle: F64) -> Bool {
  middle.is_finite()
    and 2 * values.count(value => value < middle) <= values.size
    and 2 * values.count(value => value > middle) <= values.size
}

// Returns the middle value, or the mean of the middle two. If their sum overflows, it's the upper.
pub fn median(values: [F64]) -> F64 {
  require values.size > 0
  claim if are_finite(values) { is_median(values, result) }
  claim if every value in values { value == 0.0 } { result == 0.0 }

  // Selecting is much faster than sorting, but isn't proved, so its answer is checked.
  half = values.size / 2
  guess = select_median(values)
  (below, above) = (values.count(value => value < guess), values.count(value => value > guess))
  if guess.is_finite() and below <= half and above <= half { return guess }

  in_order = values.sorted()
  prove if are_finite(values) { is_median(in_order, in_order[half]) } by {
    prove are_finite(in_order)
    middle_is_median(in_order)
  }

  in_order[half]
}

fn select_median(take values: List<F64>) -> F64 {
  require values.size > 0

  middle = values.size / 2
  sorted.select_nth(edit values, middle, (a, b) => a < b)
  upper = values[middle]
  if values.size % 2 == 0 and values[..middle].max() is some(lower) {
    (lower + upper) / 2.0
  } else {
    upper
  }
}

proof fn middle_is_median(values: [F64]) {
  spec half = values.size / 2

  require values.size > 0, are_finite(values)
  require every j in 0..values.size {
    every i in 0..j { values[i] <= values[j] }
  }

  claim is_median(values, values[half])

  prove values[half..].count(value => value < values[half]) == 0
  prove values[..half + 1].count(value => value > values[half]) == 0
}
