// Returns where the run of items that equal `items[first]` ends.
pub fn run_end<T: Equal>(items: [T], first: Size) -> Size {
  require first < items.size
  claim first < result <= items.size
  claim every i in first..result { items[i] == items[first] }
  claim result == items.size or items[result] != items[first]

  var end = first + 1
  while end < items.size and items[end] == items[first] { end += 1 }
  end
}
