// Sums up the visits to each item.
import ./scanpath { Scanpath }
import ./visits { Visit }

// The attention that one item drew. Times are in microseconds.
pub data Item {
  looking_time: Int = 0,
  fixation_count: Size = 0,
  visit_count: Size = 0,
  // Its visits, other than the first, that directly follow a visit to another place.
  return_count: Size = 0,
  // The time from the trial's first sample to its first visit, if it has one.
  first_look: Int? = none,
  // The looking time of that visit.
  first_visit_time: Int? = none,
  // Whether it may have been looked at unseen: there's a long pause or a wide fixation before its
  // first fixation, or that one is wide. With no visit, one anywhere in the trial counts.
  is_first_look_doubtful: Bool,
}

pub fn total_by_item(path: Scanpath, visits: [Visit], item_count: Size) -> List<Item> {
  doubt = first_doubt(path)
  var items = List.filled(item_count, Item { is_first_look_doubtful: doubt <= path.rows.size })
  for v, visit in visits {
    place = visit.place else continue
    edit item = items[place]
    if item.visit_count == 0 {
      item.first_look = visit.start - path.start
      item.first_visit_time = visit.looking_time
      item.is_first_look_doubtful = doubt <= visit.first_fixation
    } else if visits[v - 1].place != place {
      item.return_count += 1
    }

    item.looking_time += visit.looking_time
    item.fixation_count += visit.end_fixation - visit.first_fixation
    item.visit_count += 1
  }

  items
}

// Returns the first `k` for which pause `k` is long or fixation `k` is wide. If there's none, the
// result is past the last pause.
fn first_doubt(path: Scanpath) -> Int {
  for k, row in path.rows {
    if path.is_pause_long(k) or row.is_wide { return k }
  }

  if path.is_pause_long(path.rows.size) { path.rows.size } else { path.rows.size + 1 }
}
