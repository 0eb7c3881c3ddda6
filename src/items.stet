// The items of a menu, each of which is one region or more.
import ./problem { Problem }

// Checks the caller's list, which has each region's item or is empty, and counts the items.
pub fn count_items(items: [Int], region_count: Size) -> Size fails Problem {
  if items.is_empty() { return region_count }
  if items.size != region_count { fail :items_wrong_size }
  if items.find_where(item => item < 0) is some(region) { fail :item_negative(region) }

  var count = 0
  for item in items.sorted() {
    if item > count { fail :item_skipped(count) }
    if item == count { count += 1 }
  }

  count
}
