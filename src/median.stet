import sorted

// Returns the middle value, or the mean of the middle two. It reorders `values`.
pub fn median(edit values: [F64]) -> F64 {
  require values.size > 0

  middle = values.size / 2
  sorted.select_nth(edit values, middle, (a, b) => a < b)
  upper = values[middle]
  if values.size % 2 == 0 and values[..middle].max() is some(lower) {
    (lower + upper) / 2.0
  } else {
    upper
  }
}
