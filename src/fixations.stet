// Builds the fixation table from the labels, so that the two can't disagree.
import ./labels { Label, are_fixations_valid, is_run, time_labeled }
import ./median { is_median, median }
import ./recording { Recording }
import ./regions { Region, find_region, is_region_of }
import ./runs { run_end }
import ./screen { Point }
import ./strays { hangs_on_stray }
import ./trial { Trial }

// One row of the fixation table. Times are in microseconds.
pub data Fixation {
  first_sample: Size,
  // One past its last sample.
  end_sample: Size,
  start: Int,
  duration: Int,
  // The median x and median y of its positions, in pixels.
  center: Point,
  // The first region that holds its center, counted from 0.
  region: Size?,
  // Whether over a quarter of its positions are more than `max_radius` from its center. If so, it
  // may be several looks, or a pursuit.
  is_wide: Bool,
}

// Whether a row covers one whole run of fixation labels, and has that run's times.
pub spec fn is_row_for(trial: Trial, labels: [Label], row: Fixation) -> Bool {
  is_run(labels, :fixation, row.first_sample, row.end_sample)
    and row.start == trial.time_at(row.first_sample)
    and row.duration == trial.time_at(row.end_sample) - row.start
}

// Whether `center` is a median of the positions in `first..end`, on each axis.
pub spec fn is_center_of(trial: Trial, first: Int, end: Int, center: Point) -> Bool {
  is_median(at_positions(trial, trial.xs, first, end), center.x)
    and is_median(at_positions(trial, trial.ys, first, end), center.y)
}

spec fn at_positions(trial: Trial, axis: [F64], first: Int, end: Int) -> [F64] {
  range_list(first, end).filter(i => trial.has_position(i)).map(i => axis.get(i) else 0.0)
}

pub spec fn are_placed_without_strays(trial: Trial, rows: [Fixation]) -> Bool {
  every row in rows {
    every i in row.first_sample..row.end_sample {
      if trial.is_stray(i) { is_placed_without(trial, row, i) }
    }
  }
}

// Whether, on each axis, a row's center is within the range of its positions other than `stray`.
spec fn is_placed_without(trial: Trial, row: Fixation, stray: Int) -> Bool {
  opaque
  (first, end) = (row.first_sample, row.end_sample)
  is_among_others(trial, trial.xs, first, end, stray, row.center.x)
    and is_among_others(trial, trial.ys, first, end, stray, row.center.y)
}

spec fn is_among_others(
  trial: Trial,
  axis: [F64],
  first: Int,
  end: Int,
  stray: Int,
  at: F64,
) -> Bool {
  (any i in first..end {
    i != stray and trial.has_position(i) and (axis.get(i) else 0.0) <= at
  })
    and any i in first..end {
      i != stray and trial.has_position(i) and (axis.get(i) else 0.0) >= at
    }
}

// Whether a row says that it's wide exactly when it is.
pub spec fn is_width_marked(trial: Trial, row: Fixation, max_radius: F64) -> Bool {
  (first, end) = (row.first_sample, row.end_sample)
  row.is_wide
    == (4 * count_far(trial, first, end, row.center, max_radius)
      > trial.count_positions(first, end))
}

spec fn count_far(trial: Trial, first: Int, end: Int, center: Point, radius: F64) -> Int {
  range_list(first, end).count(
    i => trial.has_position(i) and trial.screen.degrees_between(center, trial.point(i)) > radius
  )
}

pub spec fn are_in_order(rows: [Fixation]) -> Bool {
  every k in 1..rows.size { rows[k - 1].end_sample <= rows[k].first_sample }
}

// No row is wide until `mark_wide` has looked at it.
pub fn list_fixations(recording: Recording, labels: [Label], regions: [Region]) -> List<Fixation> {
  spec trial = recording.trial

  require labels.size == recording.size()
  proved require every first in 0..labels.size {
    every end in 0..=labels.size {
      if is_run(labels, :fixation, first, end) { trial.has_position(first) }
    }
  }

  claim every row in result { is_row_for(trial, labels, row) }
  claim every row in result { is_region_of(regions, row.center, row.region) }
  claim every row in result {
    is_center_of(trial, row.first_sample, row.end_sample, row.center)
  }

  claim are_in_order(result)
  claim result.sum(row => row.duration) == time_labeled(trial, labels, :fixation, labels.size)
  claim result.size <= time_labeled(trial, labels, :fixation, labels.size)

  var rows = List<Fixation>(), first = 0
  while first < labels.size {
    invariant first == 0 or first == labels.size or labels[first - 1] != labels[first]
    invariant every row in rows { is_row_for(trial, labels, row) and row.end_sample <= first }
    invariant rows.sum(row => row.duration) == time_labeled(trial, labels, :fixation, first)

    end = run_end(labels, first)
    proof fixation_time_of_run(trial, labels, first, end)
    if labels[first] == :fixation {
      prove is_run(labels, :fixation, first, end)
      center = center_of(recording, first, end)
      rows.push(Fixation {
        first_sample: first,
        end_sample: end,
        start: recording.time_at(first),
        duration: recording.duration(first, end),
        center,
        region: find_region(regions, center),
        is_wide: false,
      })
    }

    first = end
  }

  rows
}

// With a mean, one far position could pull a fixation into the next region.
fn center_of(recording: Recording, first: Size, end: Size) -> Point {
  require first < end <= recording.size()
  spec trial = recording.trial

  proved require trial.has_position(first)
  claim is_center_of(trial, first, end, result)

  var xs = List<F64>(), ys = List<F64>()
  for i in first..end {
    invariant identical(xs, at_positions(trial, trial.xs, first, i))
    invariant identical(ys, at_positions(trial, trial.ys, first, i))
    invariant every x in xs { x.is_finite() }
    invariant every y in ys { y.is_finite() }
    invariant i == first or (xs.size > 0 and ys.size > 0)

    point = recording.position(i) else continue
    xs.push(point.x)
    ys.push(point.y)
  }

  Point { x: median(xs), y: median(ys) }
}

pub spec fn differ_only_in_width(rows: [Fixation], others: [Fixation]) -> Bool {
  rows.size == others.size and every i, row in rows {
    identical(others[i], Fixation { ..row, is_wide: others[i].is_wide })
  }
}

pub fn mark_wide(recording: Recording, rows: [Fixation], max_radius: F64) -> List<Fixation> {
  proved require every row in rows { row.first_sample <= row.end_sample <= recording.size() }
  claim differ_only_in_width(rows, result)
  claim every row in result { is_width_marked(recording.trial, row, max_radius) }

  rows.map(row => Fixation {
    ..row,
    is_wide: is_wide(recording, row.first_sample, row.end_sample, row.center, max_radius),
  })
}

// This takes the positions as recorded. With the speeds' median of three, looks of one sample each
// could go unnoticed.
fn is_wide(recording: Recording, first: Size, end: Size, center: Point, max_radius: F64) -> Bool {
  require first <= end <= recording.size()
  spec trial = recording.trial

  claim result
    == (4 * count_far(trial, first, end, center, max_radius) > trial.count_positions(first, end))

  var positions = 0, far = 0
  for i in first..end {
    // Without these, the prover takes a long search to find them.
    invariant positions == trial.count_positions(first, i)
    invariant far == count_far(trial, first, i, center, max_radius)

    point = recording.position(i) else continue
    positions += 1
    if recording.trial.screen.degrees_between(center, point) > max_radius { far += 1 }
  }

  4 * far > positions
}

// A run of one label adds either all of its time to the fixation time, or none.
proof fn fixation_time_of_run(trial: Trial, labels: [Label], first: Int, end: Int) {
  require 0 <= first <= end <= labels.size, first < labels.size
  require every i in first..end { labels[i] == labels[first] }
  claim time_labeled(trial, labels, :fixation, end) - time_labeled(trial, labels, :fixation, first)
    == if labels[first] == :fixation { trial.time_at(end) - trial.time_at(first) } else { 0 }

  if first < end { fixation_time_of_run(trial, labels, first, end - 1) }
}

// A valid fixation with a stray in it has at least three positions.
pub proof fn strays_are_outvoted(
  trial: Trial,
  labels: [Label],
  min_fixation: Int,
  rows: [Fixation],
) {
  require are_fixations_valid(trial, labels, min_fixation)
  require every row in rows {
    is_row_for(trial, labels, row)
      and is_center_of(trial, row.first_sample, row.end_sample, row.center)
  }

  claim are_placed_without_strays(trial, rows)

  prove every row in rows {
    every i in row.first_sample..row.end_sample {
      if trial.is_stray(i) { is_placed_without(trial, row, i) }
    }
  } by {
    prove not hangs_on_stray(trial, row.first_sample, row.end_sample)
    median_outvotes_one(trial, row, i)
  }
}

proof fn median_outvotes_one(trial: Trial, row: Fixation, stray: Int) {
  spec first = row.first_sample
  spec end = row.end_sample

  require first <= end,
    trial.count_positions(first, end) >= 3,
    is_center_of(trial, first, end, row.center)

  claim is_placed_without(trial, row, stray)

  others_on_one_side(trial, trial.xs, first, end, stray, row.center.x)
  others_on_one_side(trial, trial.ys, first, end, stray, row.center.y)
}

// If no other position is on one side of `at`, then all but one are on the other.
proof fn others_on_one_side(trial: Trial, axis: [F64], first: Int, end: Int, stray: Int, at: F64) {
  spec values = at_positions(trial, axis, first, end)
  spec most = values.size - Int(first <= stray < end)

  decreases end - first
  require first <= end, at.is_finite()
  require every i in first..end {
    if trial.has_position(i) { (axis.get(i) else 0.0).is_finite() }
  }

  claim values.size == trial.count_positions(first, end)
  claim values.count(value => value > at) >= most or any i in first..end {
    i != stray and trial.has_position(i) and (axis.get(i) else 0.0) <= at
  }

  claim values.count(value => value < at) >= most or any i in first..end {
    i != stray and trial.has_position(i) and (axis.get(i) else 0.0) >= at
  }

  if first < end { others_on_one_side(trial, axis, first, end - 1, stray, at) }
}
