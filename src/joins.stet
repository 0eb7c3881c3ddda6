// Joins the parts of a look that far positions or a spell of noise cut in two.
import ./fixations { Fixation, list_fixations }
import ./labels { Label, are_fixations_valid, is_run }
import ./recording { Recording }
import ./runs { run_end }
import ./settings { Settings }
import ./strays { hangs_on_stray, is_stray }
import ./trial { Trial }

// Whether `joined` is `labels` with fixation between just those neighbors in `parts` that belong
// together.
pub spec fn is_joined(
  trial: Trial,
  labels: [Label],
  parts: [Fixation],
  settings: Settings,
  joined: [Label],
) -> Bool {
  opaque
  joined.size == labels.size and every i, label in joined {
    label
      == if is_in_join(trial, labels, parts, settings, parts.size, i) {
        :fixation
      } else {
        labels[i]
      }
  }
}

// Whether sample `i` is between two neighbors that belong together, among the first `count` parts.
spec fn is_in_join(
  trial: Trial,
  labels: [Label],
  parts: [Fixation],
  settings: Settings,
  count: Int,
  i: Int,
) -> Bool {
  any k in 1..min(count, parts.size) {
    parts[k - 1].end_sample <= i < parts[k].first_sample
      and belong_together(trial, labels, parts[k - 1], parts[k], settings)
  }
}

// Whether two neighbors are close, and have no long loss between them.
spec fn belong_together(
  trial: Trial,
  labels: [Label],
  a: Fixation,
  b: Fixation,
  settings: Settings,
) -> Bool {
  b.start - (a.start + a.duration) <= settings.join_time
    and trial.screen.degrees_between(a.center, b.center) <= settings.join_distance
    and (every i in a.end_sample..b.first_sample { labels.get(i) != :blink })
    and not has_broken_loss(trial, a, b, settings)
}

// Whether over `max_gap` is missing between two parts, with no near position to break it up.
spec fn has_broken_loss(trial: Trial, a: Fixation, b: Fixation, settings: Settings) -> Bool {
  opaque
  any end in a.end_sample + 1..=b.first_sample {
    any first in a.end_sample..end {
      trial.missing_before(end) - trial.missing_before(first) > settings.max_gap
        and every i in first + 1..end { not is_near(trial, a, b, settings.join_distance, i) }
    }
  }
}

spec fn is_near(trial: Trial, a: Fixation, b: Fixation, degrees: F64, i: Int) -> Bool {
  trial.has_position(i)
    and not trial.is_stray(i)
    and (trial.screen.degrees_between(a.center, trial.point(i)) <= degrees
      or trial.screen.degrees_between(b.center, trial.point(i)) <= degrees)
}

// Whether the only changes are from saccade to fixation, and none is at a fixation's edge.
spec fn fills_only_gaps(labels: [Label], joined: [Label]) -> Bool {
  joined.size == labels.size and every i, label in joined {
    label == labels[i]
      or (labels[i] == :saccade
        and label == :fixation
        and joined.get(i - 1) == :fixation
        and joined.get(i + 1) == :fixation)
  }
}

// Whether each long loss that only strays break up stays out of the fixations, if it was before.
spec fn keeps_broken_losses(trial: Trial, labels: [Label], max_gap: Int, joined: [Label]) -> Bool {
  every end in 0..=min(labels.size, joined.size) {
    every first in 0..end {
      if trial.is_broken_loss(first, end, max_gap)
          and (every i in first..end { labels[i] != :fixation }) {
        every i in first..end { joined[i] != :fixation }
      }
    }
  }
}

// Labels the samples between each two close fixations as fixation, unless they hold a long loss.
pub fn join_fixations(recording: Recording, labels: [Label], settings: Settings) -> List<Label> {
  spec trial = recording.trial

  require labels.size == recording.size()
  proved require are_fixations_valid(trial, labels, settings.min_fixation)
  claim is_joined(trial, labels, list_fixations(recording, labels, []), settings, result)
  claim if settings.join_time == 0 { result == labels }
  claim fills_only_gaps(labels, result)
  claim keeps_broken_losses(trial, labels, settings.max_gap, result)
  claim are_fixations_valid(trial, result, settings.min_fixation)

  // Nothing would be joined, and finding the centers takes time.
  if settings.join_time == 0 { return labels }

  // Each pair is judged by the centers that it had before any joining.
  parts = list_fixations(recording, labels, [])
  var joined = copy labels
  for k in 1..parts.size {
    // Only whole gaps are filled, and just those so far that belong together.
    invariant fills_only_gaps(labels, joined)
    invariant every i, label in joined {
      label == if is_in_join(trial, labels, parts, settings, k, i) { :fixation } else { labels[i] }
    }

    (a, b) = (parts[k - 1], parts[k])
    (first, end) = (a.end_sample, b.first_sample)

    // No fixation may bridge a long loss, however close its two sides are.
    if are_close(recording, a, b, settings)
        and not labels[first..end].has(:blink)
        and not do_strays_hide_long_loss(recording, a, b, settings) {
      prove labels[first - 1] == :fixation and labels[end] == :fixation
      prove every to in first + 1..=end {
        every from in first..to { not trial.is_broken_loss(from, to, settings.max_gap) }
      }

      joined[first..end].fill(:fixation)
    }
  }

  proof fixations_stay_valid(recording, labels, joined, settings.min_fixation)
  joined
}

fn are_close(recording: Recording, a: Fixation, b: Fixation, settings: Settings) -> Bool {
  require a.end_sample <= b.first_sample <= recording.size()

  recording.duration(a.end_sample, b.first_sample) <= settings.join_time
    and recording.trial.screen.degrees_between(a.center, b.center) <= settings.join_distance
}

// Short losses with far positions between them are a saccade, however much they add up to. Only a
// position that's no stray, and is within `join_distance` of either part, ends such a loss.
fn do_strays_hide_long_loss(
  recording: Recording,
  a: Fixation,
  b: Fixation,
  settings: Settings,
) -> Bool {
  spec trial = recording.trial

  require a.end_sample <= b.first_sample <= recording.size()
  claim result == has_broken_loss(trial, a, b, settings)

  screen = recording.trial.screen
  var missing = 0
  spec var since = a.end_sample
  for i in a.end_sample..b.first_sample {
    // `missing` is all that was lost since the last near position, and no loss so far is long.
    invariant a.end_sample <= since <= i
    invariant since == a.end_sample
      or (since < i and is_near(trial, a, b, settings.join_distance, since))
    invariant every j in since + 1..i { not is_near(trial, a, b, settings.join_distance, j) }
    invariant missing == trial.missing_before(i) - trial.missing_before(since)
    invariant 0 <= missing <= trial.time_at(i) - trial.time_at(0)
    invariant every j in 0..=i { trial.missing_before(j) <= trial.missing_before(i) }
    invariant every j in since..=i { trial.missing_before(since) <= trial.missing_before(j) }
    invariant every end in a.end_sample + 1..=i {
      every first in a.end_sample..end {
        if every j in first + 1..end { not is_near(trial, a, b, settings.join_distance, j) } {
          trial.missing_before(end) - trial.missing_before(first) <= settings.max_gap
        }
      }
    }

    if recording.position(i) is some(point)
        and (screen.degrees_between(a.center, point) <= settings.join_distance
          or screen.degrees_between(b.center, point) <= settings.join_distance)
        and not is_stray(recording, i) {
      missing = 0
      spec since = i
    }

    missing += recording.missing_in(i)
    prove missing == trial.missing_before(i + 1) - trial.missing_before(since)
    if missing > settings.max_gap { return true }
  }

  false
}

// A joined fixation begins with the whole of its first part.
proof fn fixations_stay_valid(
  recording: Recording,
  labels: [Label],
  joined: [Label],
  min_fixation: Int,
) {
  spec trial = recording.trial

  require labels.size == recording.size(), fills_only_gaps(labels, joined)
  require are_fixations_valid(trial, labels, min_fixation)

  claim are_fixations_valid(trial, joined, min_fixation)

  prove every first in 0..joined.size {
    every end in 0..=joined.size {
      if is_run(joined, :fixation, first, end) {
        trial.has_position(first)
          and trial.time_at(end) - trial.time_at(first) >= min_fixation
          and not hangs_on_stray(trial, first, end)
      }
    }
  } by {
    spec first_end = run_end(labels, first)
    spec last_start = run_start(labels, end - 1)
    prove is_run(labels, :fixation, first, first_end)
    if first_end < last_start {
      ends_outvote_strays(trial, first, first_end, last_start, end)
    }
  }
}

spec fn run_start(labels: [Label], last: Int) -> Int {
  claim if last >= 0 { 0 <= result <= last }
  claim every i in result..=last { labels.get(i) == labels.get(last) }
  claim result <= 0 or labels.get(result - 1) != labels.get(last)

  if last > 0 and labels.get(last - 1) == labels.get(last) {
    run_start(labels, last - 1)
  } else {
    last
  }
}

// With a position in each of two parts, a stray between them is a third.
proof fn ends_outvote_strays(trial: Trial, first: Int, first_end: Int, last_start: Int, end: Int) {
  require 0 <= first < first_end < last_start < end
  require trial.has_position(first), not hangs_on_stray(trial, first, first_end)
  require trial.has_position(last_start), not hangs_on_stray(trial, last_start, end)
  claim not hangs_on_stray(trial, first, end)

  prove trial.count_positions(first, end)
    == trial.count_positions(first, first_end)
      + trial.count_positions(first_end, last_start)
      + trial.count_positions(last_start, end)

  positions_count(trial, first, first_end)
  positions_count(trial, first_end, last_start)
  positions_count(trial, last_start, end)
}

proof fn positions_count(trial: Trial, first: Int, end: Int) {
  decreases end - first
  require first <= end
  claim every i in first..end {
    if trial.has_position(i) { trial.count_positions(first, end) >= 1 }
  }

  if first < end { positions_count(trial, first, end - 1) }
}
