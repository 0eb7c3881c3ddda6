// Groups the fixations into visits.
import ./fixations { differ_only_in_width }
import ./scanpath { Scanpath, place_of, time_on }

// A whole run of neighboring fixations in one place, with no long pause between them. Times are in
// microseconds, on the trial's own clock.
pub data Visit {
  // Its item, or none for elsewhere.
  place: Size?,
  // Its first row in the fixation table.
  first_fixation: Size,
  // One past its last row.
  end_fixation: Size,
  start: Int,
  end: Int,
  // The sum of its fixations' durations, which leaves out the pauses between them.
  looking_time: Int,
  // Whether it holds a wide fixation.
  is_wide: Bool,
}

// Whether fixation `k` is in the same visit as the one before it.
spec fn goes_on(path: Scanpath, k: Int) -> Bool {
  0 < k < path.rows.size
    and place_of(path.items, path.rows[k]) == place_of(path.items, path.rows[k - 1])
    and path.pause(k) <= path.max_pause
}

// Whether a visit holds one whole run of fixations, and has that run's place and times.
pub spec fn is_visit_of(path: Scanpath, visit: Visit) -> Bool {
  (first, end) = (visit.first_fixation, visit.end_fixation)
  first < end <= path.rows.size
    and (every k in first..end { place_of(path.items, path.rows[k]) == visit.place })
    and (every k in first + 1..end { path.pause(k) <= path.max_pause })
    and not goes_on(path, first)
    and not goes_on(path, end)
    and visit.start == path.rows[first].start
    and visit.end == path.rows[end - 1].start + path.rows[end - 1].duration
    and visit.looking_time == path.rows[first..end].sum(row => row.duration)
    and visit.is_wide == path.rows[first..end].any(row => row.is_wide)
}

// How many fixations the first `count` visits hold.
pub spec fn held_by(visits: [Visit], count: Int) -> Int {
  visits.get(count - 1)?.end_fixation else 0
}

// Whether these are all of the visits, in order.
pub spec fn are_visits_of(path: Scanpath, visits: [Visit]) -> Bool {
  held_by(visits, visits.size) == path.rows.size and every v, visit in visits {
    is_visit_of(path, visit) and visit.first_fixation == held_by(visits, v)
  }
}

pub spec fn time_visited(visits: [Visit], place: Int?) -> Int {
  visits.sum(visit => if visit.place == place { visit.looking_time } else { 0 })
}

pub fn list_visits(path: Scanpath) -> List<Visit> {
  proved require path.is_well_formed()
  claim are_visits_of(path, result)
  claim every k in 0..path.rows.size {
    result.count(visit => visit.first_fixation <= k < visit.end_fixation) == 1
  }

  claim result.sum(visit => visit.looking_time) == path.rows.sum(row => row.duration)

  var visits = List<Visit>(), first = 0
  while first < path.rows.size {
    decreases path.rows.size - first

    // The visits so far hold the fixations before `first`, and the next one begins there.
    invariant first == held_by(visits, visits.size)
      and first <= path.rows.size
      and not goes_on(path, first)
    invariant every v, done in visits {
      is_visit_of(path, done) and done.first_fixation == held_by(visits, v)
    }

    invariant every k in 0..path.rows.size {
      visits.count(done => done.first_fixation <= k < done.end_fixation) == Int(k < first)
    }

    invariant visits.sum(done => done.looking_time) == path.rows[..first].sum(row => row.duration)

    visit = visit_from(path, first)
    visits.push(visit)
    first = visit.end_fixation
  }

  visits
}

fn visit_from(path: Scanpath, first: Size) -> Visit {
  require first < path.rows.size
  proved require path.is_well_formed(), not goes_on(path, first)
  claim is_visit_of(path, result) and result.first_fixation == first

  place = path.place(first)
  var end = first + 1
  while end < path.rows.size and path.place(end) == place and not path.is_pause_long(end) {
    end += 1
  }

  rows = path.rows[first..end]
  prove every row in path.rows { row.duration >= 0 }
  prove rows.sum(row => row.duration) <= path.rows.sum(row => row.duration)
  last = path.rows[end - 1]
  Visit {
    place,
    first_fixation: first,
    end_fixation: end,
    start: path.rows[first].start,
    end: last.start + last.duration,
    looking_time: rows.sum(row => row.duration),
    is_wide: rows.any(row => row.is_wide),
  }
}

// The first `count` visits give each place the time that their fixations do.
pub proof fn visits_keep_time(path: Scanpath, visits: [Visit], count: Int, place: Int?) {
  require are_visits_of(path, visits), 0 <= count <= visits.size
  claim time_visited(visits[..count], place)
    == time_on(path.rows[..held_by(visits, count)], path.items, place)

  if count > 0 {
    visits_keep_time(path, visits, count - 1, place)
    visit = visits[count - 1]
    prove is_visit_of(path, visit)
  }
}

pub spec fn are_same_but_width(visits: [Visit], others: [Visit]) -> Bool {
  visits.size == others.size
    and every v, visit in visits { others[v] == Visit { ..visit, is_wide: others[v].is_wide } }
}

// Which fixations are wide has no bearing on where the first `count` visits begin and end.
pub proof fn width_keeps_visits(
  path: Scanpath,
  other: Scanpath,
  visits: [Visit],
  others: [Visit],
  count: Int,
) {
  require differ_only_in_width(path.rows, other.rows),
    identical(other, Scanpath { ..path, rows: other.rows })
  require are_visits_of(path, visits), are_visits_of(other, others)
  require 0 <= count <= min(visits.size, others.size)
  claim are_same_but_width(visits[..count], others[..count])
  claim if count == min(visits.size, others.size) { visits.size == others.size }

  if count > 0 {
    width_keeps_visits(path, other, visits, others, count - 1)
    a = visits[count - 1]
    b = others[count - 1]
    prove is_visit_of(path, a) and is_visit_of(other, b)
    prove a.first_fixation == b.first_fixation
    prove every k in 0..=path.rows.size { goes_on(path, k) == goes_on(other, k) }
    prove a.end_fixation == b.end_fixation
    prove a.looking_time == b.looking_time
  }
}
