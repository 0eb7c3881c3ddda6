// Sums up the visits to each item.
import ./fixations { Fixation }
import ./items { item_of }
import ./looking { LookingTimes, time_in }
import ./scanpath { Scanpath, place_of }
import ./visits {
  Visit, are_same_but_width, are_visits_of, held_by, time_visited, visits_keep_time,
}

// The attention that one item drew. Times are in microseconds.
pub data Item {
  looking_time: Int = 0,
  fixation_count: Size = 0,
  visit_count: Size = 0,
  // Its visits, other than the first, that directly follow a visit to another place.
  return_count: Size = 0,
  // The time from the trial's first sample to its first visit, if it has one.
  first_look: Int? = none,
  // The looking time of that visit.
  first_visit_time: Int? = none,
  // Whether it may have been looked at unseen: there's a long pause, a long saccade or a wide
  // fixation before its first fixation, or that one is wide. With no visit, one anywhere in the
  // trial counts.
  is_first_look_doubtful: Bool,
}

// Whether each item has the totals, the returns and the first look of its visits.
pub spec fn are_totals_of(path: Scanpath, visits: [Visit], totals: [Item]) -> Bool {
  every i, item in totals {
    has_totals(visits, i, item)
      and item.return_count == count_returns(visits, i, visits.size)
      and has_first_look(path, visits, i, item)
  }
}

// Whether `item` has the totals of the visits to item `i`.
spec fn has_totals(visits: [Visit], i: Int, item: Item) -> Bool {
  item.looking_time == time_visited(visits, i)
    and item.fixation_count == visits.sum(visit => if visit.place == i {
      visit.end_fixation - visit.first_fixation
    } else {
      0
    })
    and item.visit_count == visits.count(visit => visit.place == i)
}

// How many of the first `count` visits are returns to item `i`.
spec fn count_returns(visits: [Visit], i: Int, count: Int) -> Int {
  range_list(0, count).count(v => is_return(visits, i, v))
}

spec fn is_return(visits: [Visit], i: Int, v: Int) -> Bool {
  0 < v < visits.size
    and visits[v].place == i
    and visits[v - 1].place != i
    and any earlier in 0..v { visits[earlier].place == i }
}

// Whether `item` tells of the first visit to item `i`, or says that there's none.
spec fn has_first_look(path: Scanpath, visits: [Visit], i: Int, item: Item) -> Bool {
  if visits.find_where(visit => visit.place == i) is some(v) {
    item.first_look == visits[v].start - path.start
      and item.first_visit_time == visits[v].looking_time
      and item.is_first_look_doubtful == path.may_hide_a_look(visits[v].first_fixation)
  } else {
    item.first_look is none
      and item.first_visit_time is none
      and item.is_first_look_doubtful == path.may_hide_a_look(path.rows.size)
  }
}

// Whether each item has the time of its regions, and the visits to elsewhere have the rest.
pub spec fn agree_on_time(
  looking: LookingTimes,
  items: [Int],
  visits: [Visit],
  totals: [Item],
) -> Bool {
  opaque
  time_visited(visits, none) == looking.elsewhere and every i, item in totals {
    item.looking_time == time_in_regions(looking.by_region, items, i)
  }
}

spec fn time_in_regions(times: [Int], items: [Int], i: Int) -> Int {
  range_list(0, times.size).sum(k => if item_of(items, k) == i { times.get(k) else 0 } else { 0 })
}

pub fn total_by_item(path: Scanpath, visits: [Visit], item_count: Size) -> List<Item> {
  proved require path.is_well_formed(), are_visits_of(path, visits)
  proved require visits.sum(visit => visit.looking_time) <= Int.max_value()
  proved require every row in path.rows {
    place_of(path.items, row) is not some(i) or i < item_count
  }

  claim result.size == item_count
  claim are_totals_of(path, visits, result)

  prove every visit in visits { visit.looking_time >= 0 }
  prove every visit in visits {
    visit.place == place_of(path.items, path.rows[visit.first_fixation])
  }

  prove every visit in visits { visit.place is not some(i) or i < item_count }
  doubt = path.first_doubt()
  var items = List.filled(item_count, Item { is_first_look_doubtful: doubt <= path.rows.size })
  for v, visit in visits {
    // Each item is right for the visits so far.
    invariant items.size == item_count
    invariant every i, item in items { has_totals(visits[..v], i, item) }
    invariant every i, item in items { item.return_count == count_returns(visits, i, v) }
    invariant every i, item in items { has_first_look(path, visits[..v], i, item) }
    invariant every item in items {
      item.return_count <= v and item.visit_count <= v and item.fixation_count <= held_by(visits, v)
    }

    invariant every item in items {
      0 <= item.looking_time <= visits[..v].sum(done => done.looking_time)
    }

    place = visit.place else continue
    edit item = items[place]
    if item.visit_count == 0 {
      item.first_look = visit.start - path.start
      item.first_visit_time = visit.looking_time
      item.is_first_look_doubtful = doubt <= visit.first_fixation
    } else if visits[v - 1].place != place {
      item.return_count += 1
    }

    item.looking_time += visit.looking_time
    item.fixation_count += visit.end_fixation - visit.first_fixation
    item.visit_count += 1
  }

  items
}

// The regions, the visits and the items are all totals of the same fixations.
pub proof fn times_agree(path: Scanpath, looking: LookingTimes, visits: [Visit], totals: [Item]) {
  spec regions = looking.by_region.size

  require are_visits_of(path, visits), are_totals_of(path, visits, totals)
  require every row in path.rows { row.region is not some(region) or region < regions }
  require every region, time in looking.by_region { time == time_in(path.rows, region) }
  require looking.elsewhere == time_in(path.rows, none)

  claim agree_on_time(looking, path.items, visits, totals)

  visits_keep_time(path, visits, visits.size, none)
  prove every i, item in totals {
    item.looking_time == time_in_regions(looking.by_region, path.items, i)
  } by {
    visits_keep_time(path, visits, visits.size, i)
    regions_keep_time(path.rows, path.items, regions, i)
  }
}

// Those of the first `count` regions that are in item `i` have the time of their fixations.
proof fn regions_keep_time(rows: [Fixation], items: [Int], count: Int, i: Int) {
  require count >= 0
  claim range_list(0, count)
      .sum(region => if item_of(items, region) == i { time_in(rows, region) } else { 0 })
    == rows.sum(
      row => if row.region is some(region) and region < count and item_of(items, region) == i {
        row.duration
      } else {
        0
      }
    )

  if count > 0 { regions_keep_time(rows, items, count - 1, i) }
}

pub spec fn are_same_but_doubt(totals: [Item], others: [Item]) -> Bool {
  totals.size == others.size and every i, item in totals {
    others[i] == Item { ..item, is_first_look_doubtful: others[i].is_first_look_doubtful }
  }
}

// What casts doubt on a first look has no bearing on an item's numbers.
pub proof fn doubt_keeps_items(
  path: Scanpath,
  other: Scanpath,
  visits: [Visit],
  others: [Visit],
  totals: [Item],
  other_totals: [Item],
) {
  require path.start == other.start,
    are_same_but_width(visits, others),
    totals.size == other_totals.size
  require are_totals_of(path, visits, totals), are_totals_of(other, others, other_totals)
  claim are_same_but_doubt(totals, other_totals)

  prove every i, item in totals {
    other_totals[i]
      == Item { ..item, is_first_look_doubtful: other_totals[i].is_first_look_doubtful }
  } by {
    prove has_totals(visits, i, item) and has_totals(others, i, other_totals[i])
    prove time_visited(visits, i) == time_visited(others, i)
    prove count_returns(visits, i, visits.size) == count_returns(others, i, visits.size)
  }
}
