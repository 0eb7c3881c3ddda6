test count_items {
  [], 0           => 0
  [], 4           => 4
  [0, 0, 0], 3    => 1
  [0, 0, 1, 2], 4 => 3
  [2, 2, 0, 1], 4 => 3
  [3, 1, 0, 2], 4 => 4
}

test "a bad list of items is refused with its reason" {
  expect count_items([0, 0, 1], 4) fails :items_wrong_size
  expect count_items([0], 0) fails :items_wrong_size
  expect count_items([0, each(-1, Int.min_value()), 1, 2], 4) fails :item_negative(1)
  expect count_items([0, 0, 1, each(3, 4, Int.max_value())], 4) fails :item_skipped(2)
  expect count_items([1], 1) fails :item_skipped(0)
}
