// Measures how fast the eye turns, in degrees per second.
import ./recording { Recording }
import ./runs { run_end }
import ./screen { Point, Screen }
import ./trial { Trial }

// A position, and a time on a clock that stops while tracking is lost. By the real time, a jump
// that hides in a short loss would look slow, and would join two fixations.
// `missed_time` is how long that clock has been stopped so far.
type Sighting { point: Point, tracked_time: Int, missed_time: Int }
  where tracked_time >= 0 and missed_time >= 0

// Whether every sample has a speed from one that has a position or a speed to another that does, so
// long as none of them is lost.
pub spec fn are_measured(trial: Trial, is_lost: [Bool], speeds: [F64?]) -> Bool {
  speeds.size <= is_lost.size and every to in 0..speeds.size {
    every from in 0..to {
      if (trial.has_position(from) or speeds[from] is not none)
          and (trial.has_position(to) or speeds[to] is not none)
          and (every i in from..=to { not is_lost[i] }) {
        every i in from..=to { speeds[i] is not none }
      }
    }
  }
}

// Whether a sample that has a speed but no position has the speed of the next sample.
pub spec fn do_losses_borrow(trial: Trial, speeds: [F64?]) -> Bool {
  every i in 0..speeds.size {
    if speeds[i] is not none and not trial.has_position(i) {
      i + 1 < speeds.size and identical(speeds[i + 1], speeds[i])
    }
  }
}

pub spec fn are_zero(speeds: [F64?]) -> Bool {
  every speed in speeds { speed is not some(known) or known == 0.0 }
}

// Returns each sample's speed, measured over about `window` microseconds, and never across lost
// samples. A sample in a short loss gets the speed of the next position. The speed is none for a
// lost sample, or where there's no second position to compare with.
pub fn measure_speeds(
  recording: Recording,
  is_lost: [Bool],
  window: Int,
  max_gap: Int,
) -> List<F64?> {
  require is_lost.size == recording.size(), window >= 0
  claim result.size == recording.size()
  claim every i in 0..result.size {
    if is_lost[i] { result[i] is none }
  }

  claim are_measured(recording.trial, is_lost, result)
  claim do_losses_borrow(recording.trial, result)
  claim if recording.trial.is_still() { are_zero(result) }

  reach = max(1, window / recording.trial.sample_period / 2)
  var speeds = List<F64?>()
  while speeds.size < recording.size() {
    invariant speeds.size <= is_lost.size
    invariant speeds.size == 0 or is_lost.get(speeds.size - 1) != is_lost.get(speeds.size)
    invariant are_measured(recording.trial, is_lost, speeds)

    first = speeds.size
    end = run_end(is_lost, first)
    if is_lost[first] {
      speeds.grow_to(end, none)
    } else {
      speeds.append(measure_stretch(recording, first, end, reach, max_gap))
    }
  }

  speeds
}

// The speeds of the samples that have a position, among the first `count`.
pub spec fn own_speeds(trial: Trial, speeds: [F64?], count: Int) -> [F64] {
  range_list(0, count).flat_map(i => {
    if 0 <= i < speeds.size and trial.has_position(i) and speeds[i] is some(speed) {
      [speed]
    } else {
      []
    }
  })
}

// Leaves out the speeds that samples in short losses borrowed, so that none counts twice as noise.
pub fn speeds_at_positions(recording: Recording, speeds: [F64?]) -> List<F64> {
  require speeds.size == recording.size()
  claim identical(result, own_speeds(recording.trial, speeds, speeds.size))

  var measured = List<F64>()
  for i, speed in speeds {
    if speed is some(known) and recording.position(i) is not none { measured.push(known) }
  }

  measured
}

// Measures the samples in `first..end`, of which none is lost.
fn measure_stretch(
  recording: Recording,
  first: Size,
  end: Size,
  reach: Int,
  max_gap: Int,
) -> List<F64?> {
  require first <= end <= recording.size(), 1 <= reach <= Int.max_value() / 2
  spec trial = recording.trial

  claim result.size == end - first
  claim if trial.is_still() { are_zero(result) }
  claim every i in 0..result.size {
    if result[i] is not none and not trial.has_position(first + i) {
      i + 1 < result.size and identical(result[i + 1], result[i])
    }
  }

  claim every to in first..end {
    every from in first..to {
      if (trial.has_position(from) or result[from - first] is not none)
          and (trial.has_position(to) or result[to - first] is not none) {
        every i in from..=to { result[i - first] is not none }
      }
    }
  }

  track = sightings(recording, first, end)
  at_positions = window_speeds(recording.trial.screen, track, reach, max_gap)
  var speeds = List<F64?>(), passed = 0
  for i in first..end {
    invariant passed == trial.count_positions(first, i)
    invariant every k in first..i {
      identical(speeds[k - first], at_positions.get(trial.count_positions(first, k)))
    }

    speeds.push(at_positions.get(passed))
    if recording.position(i) is not none { passed += 1 }
  }

  prove every to in first..=end {
    every from in first..to {
      trial.count_positions(first, from) + Int(trial.has_position(from))
        <= trial.count_positions(first, to)
    }
  }

  speeds
}

spec fn is_in_order(track: [Sighting]) -> Bool {
  every j in 0..track.size {
    every i in 0..j { track[i].tracked_time < track[j].tracked_time }
  }
}

spec fn is_all_at(track: [Sighting], point: Point) -> Bool {
  every sighting in track { identical(sighting.point, point) }
}

fn sightings(recording: Recording, first: Size, end: Size) -> List<Sighting> {
  require first <= end <= recording.size()
  claim result.size == recording.trial.count_positions(first, end)
  claim is_in_order(result)
  claim if recording.trial.is_still() { is_all_at(result, recording.trial.point(0)) }

  var track = List<Sighting>(), tracked_time = 0
  for i in first..end {
    invariant every sighting in track { sighting.tracked_time < tracked_time }

    if recording.position(i) is some(point) {
      missed_time = recording.duration(first, i) - tracked_time
      track.push(Sighting { point, tracked_time, missed_time })
    }

    tracked_time += recording.duration(i, i + 1) - recording.missing_in(i)
  }

  track
}

// Replaces each position by the median of it and its two neighbors. That removes a lone spike of
// any size, and leaves a jump as sharp as it was.
fn medians_of_three(track: [Sighting]) -> List<Point> {
  List.filled_by(track.size, i => {
    if i == 0 or i == track.size - 1 { return track[i].point }
    (a, b, c) = (track[i - 1].point, track[i].point, track[i + 1].point)
    Point { x: middle(a.x, b.x, c.x), y: middle(a.y, b.y, c.y) }
  })
}

fn middle(a: F64, b: F64, c: F64) -> F64 { max(min(a, b), min(max(a, b), c)) }

// Compares the positions `reach` before and after each one. Near an end the window slides inward,
// since a narrower one would be noisier than the threshold allows for.
fn window_speeds(screen: Screen, track: [Sighting], reach: Int, max_gap: Int) -> List<F64> {
  require 1 <= reach <= Int.max_value() / 2

  // So no speed is a division by zero.
  proved require is_in_order(track)
  claim result.size == if track.size < 2 { 0 } else { track.size }
  claim if track.first()?.point is some(point)
      and is_all_at(track, point)
      and screen.degrees_between(point, point) == 0.0 {
    every speed in result { speed == 0.0 }
  }

  if track.size < 2 { return [] }
  points = medians_of_three(track)
  width = min(2 * reach, track.size - 1)
  List.filled_by(track.size, i => {
    from = (i - reach).clamp(0, track.size - 1 - width)
    to = from + width
    tracked = track[to].tracked_time - track[from].tracked_time

    // Each end is a median of three, so the window draws on one more position each way.
    missed = track[min(to + 1, track.size - 1)].missed_time - track[max(from - 1, 0)].missed_time
    var degrees = screen.degrees_between(points[from], points[to])

    // The ends don't show a jump there and back, and a loss could make that last like a fixation.
    if missed > tracked {
      degrees = max(degrees, screen.degrees_between(points[from], points[i]))
    }

    // The median mustn't remove a position that keeps short losses from being a long one.
    if missed > max_gap {
      degrees = max(degrees, screen.degrees_between(points[from], track[i].point))
    }

    per_second(degrees, tracked)
  })
}

fn per_second(degrees: F64, microseconds: Int) -> F64 {
  claim if degrees == 0.0 and microseconds > 0 { result == 0.0 }

  degrees * 1e6 / F64(microseconds)
}
