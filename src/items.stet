// The items of a menu, each of which is one region or more.
import ./problem { Problem }

// Whether the list is empty, or has an item for each region and no number is negative or skipped.
pub spec fn are_items_for(items: [Int], region_count: Int) -> Bool {
  opaque
  items.is_empty()
    or (items.size == region_count and every item in items {
      item >= 0 and every lower in 0..item { items.has(lower) }
    })
}

pub spec fn item_of(items: [Int], region: Int) -> Int { items.get(region) else region }

// Whether `count` is one more than the highest item, or is 0 because there are no regions.
pub spec fn is_item_count(items: [Int], region_count: Int, count: Int) -> Bool {
  (every item in items { 0 <= item < count })
    and if items.is_empty() { count == region_count } else { items.has(count - 1) }
}

// Checks the caller's list, which has each region's item or is empty, and counts the items.
pub fn count_items(items: [Int], region_count: Size) -> Size fails Problem {
  claim succeeds == are_items_for(items, region_count)
  claim if succeeds { is_item_count(items, region_count, result) }
  claim if succeeds { items.is_empty() or items.size == region_count }

  if items.is_empty() { return region_count }
  if items.size != region_count { fail :items_wrong_size }
  if items.find_where(item => item < 0) is some(region) { fail :item_negative(region) }

  in_order = items.sorted()
  var count = 0
  for done, item in in_order {
    // The items so far are just the numbers below `count`.
    invariant 0 <= count <= done
    invariant every k in 0..done { in_order[k] < count }
    invariant every lower in 0..count { items.has(lower) }

    if item > count { fail :item_skipped(count) }
    if item == count { count += 1 }
  }

  count
}
