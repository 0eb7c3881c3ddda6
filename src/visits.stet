// Groups the fixations into visits.
import ./scanpath { Scanpath }

// A whole run of neighboring fixations in one place, with no long pause between them. Times are in
// microseconds, on the trial's own clock.
pub data Visit {
  // Its item, or none for elsewhere.
  place: Size?,
  // Its first row in the fixation table.
  first_fixation: Size,
  // One past its last row.
  end_fixation: Size,
  start: Int,
  end: Int,
  // The sum of its fixations' durations, which leaves out the pauses between them.
  looking_time: Int,
  // Whether it holds a wide fixation.
  is_wide: Bool,
}

pub fn list_visits(path: Scanpath) -> List<Visit> {
  var visits = List<Visit>(), first = 0
  while first < path.rows.size {
    visit = visit_from(path, first)
    visits.push(visit)
    first = visit.end_fixation
  }

  visits
}

fn visit_from(path: Scanpath, first: Size) -> Visit {
  require first < path.rows.size

  place = path.place(first)
  var end = first + 1
  while end < path.rows.size and path.place(end) == place and not path.is_pause_long(end) {
    end += 1
  }

  rows = path.rows[first..end]
  last = path.rows[end - 1]
  Visit {
    place,
    first_fixation: first,
    end_fixation: end,
    start: path.rows[first].start,
    end: last.start + last.duration,
    looking_time: rows.sum(row => row.duration),
    is_wide: rows.any(row => row.is_wide),
  }
}
