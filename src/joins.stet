// Joins the parts of a look that far positions or a spell of noise cut in two.
import ./broken_losses {
  Ending, first_broken_loss, is_broken_loss, span_holds_broken_loss, strays_end_no_loss,
}
import ./fixations { Fixation, list_fixations }
import ./labels { Label, are_fixations_valid, is_run }
import ./recording { Recording }
import ./runs { run_end }
import ./settings { Settings }
import ./strays { hangs_on_stray }
import ./trial { Trial }

// Whether `joined` is `labels` with fixation between just those neighbors in `parts` that belong
// together.
pub spec fn is_joined(
  trial: Trial,
  labels: [Label],
  parts: [Fixation],
  settings: Settings,
  joined: [Label],
) -> Bool {
  opaque
  joined.size == labels.size and every i, label in joined {
    label
      == if is_in_join(trial, labels, parts, settings, parts.size, i) {
        :fixation
      } else {
        labels[i]
      }
  }
}

// Whether sample `i` is between two neighbors that belong together, among the first `count` parts.
spec fn is_in_join(
  trial: Trial,
  labels: [Label],
  parts: [Fixation],
  settings: Settings,
  count: Int,
  i: Int,
) -> Bool {
  any k in 1..min(count, parts.size) {
    parts[k - 1].end_sample <= i < parts[k].first_sample
      and belong_together(trial, labels, parts[k - 1], parts[k], settings)
  }
}

// Whether two neighbors are close, and have no long loss between them.
spec fn belong_together(
  trial: Trial,
  labels: [Label],
  a: Fixation,
  b: Fixation,
  settings: Settings,
) -> Bool {
  ending = Ending.near(a.center, b.center, settings.join_distance)
  b.start - (a.start + a.duration) <= settings.join_time
    and trial.screen.degrees_between(a.center, b.center) <= settings.join_distance
    and (every i in a.end_sample..b.first_sample { labels.get(i) != :blink })
    and not span_holds_broken_loss(trial, ending, a.end_sample, b.first_sample, settings.max_gap)
}

// Whether the only changes are from saccade to fixation, and none is at a fixation's edge.
spec fn fills_only_gaps(labels: [Label], joined: [Label]) -> Bool {
  joined.size == labels.size and every i, label in joined {
    label == labels[i]
      or (labels[i] == :saccade
        and label == :fixation
        and joined.get(i - 1) == :fixation
        and joined.get(i + 1) == :fixation)
  }
}

// Whether each long loss that only strays break up stays out of the fixations, if it was before.
spec fn keeps_broken_losses(trial: Trial, labels: [Label], max_gap: Int, joined: [Label]) -> Bool {
  every end in 0..=min(labels.size, joined.size) {
    every first in 0..end {
      if is_broken_loss(trial, :anywhere, first, end, max_gap)
          and (every i in first..end { labels[i] != :fixation }) {
        every i in first..end { joined[i] != :fixation }
      }
    }
  }
}

// Labels the samples between each two close fixations as fixation, unless they hold a long loss.
pub fn join_fixations(recording: Recording, labels: [Label], settings: Settings) -> List<Label> {
  spec trial = recording.trial

  require labels.size == recording.size()
  proved require are_fixations_valid(trial, labels, settings.min_fixation)
  claim is_joined(trial, labels, list_fixations(recording, labels, []), settings, result)
  claim if settings.join_time == 0 { result == labels }
  claim fills_only_gaps(labels, result)
  claim keeps_broken_losses(trial, labels, settings.max_gap, result)
  claim are_fixations_valid(trial, result, settings.min_fixation)

  // Nothing would be joined, and finding the centers takes time.
  if settings.join_time == 0 { return labels }

  // Each pair is judged by the centers that it had before any joining.
  parts = list_fixations(recording, labels, [])
  var joined = copy labels
  for k in 1..parts.size {
    // Only whole gaps are filled, and just those so far that belong together.
    invariant fills_only_gaps(labels, joined)
    invariant every i, label in joined {
      label == if is_in_join(trial, labels, parts, settings, k, i) { :fixation } else { labels[i] }
    }

    (a, b) = (parts[k - 1], parts[k])
    (first, end) = (a.end_sample, b.first_sample)

    // No fixation may bridge a long loss, however close its two sides are. A broken one is labeled
    // a saccade, so looking for a blink isn't enough.
    ending = Ending.near(a.center, b.center, settings.join_distance)
    if are_close(recording, a, b, settings)
        and not labels[first..end].has(:blink)
        and first_broken_loss(recording, ending, first, end, settings.max_gap) is none {
      prove labels[first - 1] == :fixation and labels[end] == :fixation
      prove every to in first + 1..=end {
        every from in first..to {
          not is_broken_loss(trial, :anywhere, from, to, settings.max_gap)
        }
      } by {
        strays_end_no_loss(trial, ending, from, to, settings.max_gap)
      }

      joined[first..end].fill(:fixation)
    }
  }

  proof fixations_stay_valid(recording, labels, joined, settings.min_fixation)
  joined
}

fn are_close(recording: Recording, a: Fixation, b: Fixation, settings: Settings) -> Bool {
  require a.end_sample <= b.first_sample <= recording.size()

  recording.duration(a.end_sample, b.first_sample) <= settings.join_time
    and recording.trial.screen.degrees_between(a.center, b.center) <= settings.join_distance
}

// A joined fixation begins with the whole of its first part.
proof fn fixations_stay_valid(
  recording: Recording,
  labels: [Label],
  joined: [Label],
  min_fixation: Int,
) {
  spec trial = recording.trial

  require labels.size == recording.size(), fills_only_gaps(labels, joined)
  require are_fixations_valid(trial, labels, min_fixation)

  claim are_fixations_valid(trial, joined, min_fixation)

  prove every first in 0..joined.size {
    every end in 0..=joined.size {
      if is_run(joined, :fixation, first, end) {
        trial.has_position(first)
          and trial.time_at(end) - trial.time_at(first) >= min_fixation
          and not hangs_on_stray(trial, first, end)
      }
    }
  } by {
    spec first_end = run_end(labels, first)
    spec last_start = run_start(labels, end - 1)
    prove is_run(labels, :fixation, first, first_end)
    if first_end < last_start {
      ends_outvote_strays(trial, first, first_end, last_start, end)
    }
  }
}

spec fn run_start(labels: [Label], last: Int) -> Int {
  claim if last >= 0 { 0 <= result <= last }
  claim every i in result..=last { labels.get(i) == labels.get(last) }
  claim result <= 0 or labels.get(result - 1) != labels.get(last)

  if last > 0 and labels.get(last - 1) == labels.get(last) {
    run_start(labels, last - 1)
  } else {
    last
  }
}

// With a position in each of two parts, a stray between them is a third.
proof fn ends_outvote_strays(trial: Trial, first: Int, first_end: Int, last_start: Int, end: Int) {
  require 0 <= first < first_end < last_start < end
  require trial.has_position(first), not hangs_on_stray(trial, first, first_end)
  require trial.has_position(last_start), not hangs_on_stray(trial, last_start, end)
  claim not hangs_on_stray(trial, first, end)

  prove trial.count_positions(first, end)
    == trial.count_positions(first, first_end)
      + trial.count_positions(first_end, last_start)
      + trial.count_positions(last_start, end)

  positions_count(trial, first, first_end)
  positions_count(trial, first_end, last_start)
  positions_count(trial, last_start, end)
}

proof fn positions_count(trial: Trial, first: Int, end: Int) {
  decreases end - first
  require first <= end
  claim every i in first..end {
    if trial.has_position(i) { trial.count_positions(first, end) >= 1 }
  }

  if first < end { positions_count(trial, first, end - 1) }
}
