// Gives each sample its label, a run of like motion at a time.
import ./motion { Motion, rests_begin_at_positions }
import ./recording { Recording }
import ./runs { run_end }
import ./strays { hangs_on_stray, may_hang_on_stray, would_stray_set_center }
import ./trial { Trial }

// A saccade is a rapid jump.
pub type Label = fixation | saccade | blink

// The time that has each label, in microseconds.
pub data LabelTimes { fixation: Int, saccade: Int, blink: Int }

// Whether `first..end` is a whole run of one label.
pub spec fn is_run(labels: [Label], label: Label, first: Int, end: Int) -> Bool {
  0 <= first < end <= labels.size
    and (every i in first..end { labels[i] == label })
    and labels.get(first - 1) != label
    and labels.get(end) != label
}

// Whether each run of fixation labels begins with a position, lasts `min_fixation`, and has enough
// positions to outvote any stray in it.
pub spec fn are_fixations_valid(trial: Trial, labels: [Label], min_fixation: Int) -> Bool {
  every first in 0..labels.size {
    every end in 0..=labels.size {
      if is_run(labels, :fixation, first, end) {
        trial.has_position(first)
          and trial.time_at(end) - trial.time_at(first) >= min_fixation
          and not hangs_on_stray(trial, first, end)
      }
    }
  }
}

spec fn are_long_rests_fixations(
  trial: Trial,
  motions: [Motion],
  labels: [Label],
  min_fixation: Int,
) -> Bool {
  every end in 0..=labels.size {
    every first in 0..end {
      if (every i in first..end { motions.get(i) == :resting })
          and trial.time_at(end) - trial.time_at(first) >= min_fixation
          and not may_hang_on_stray(trial, first, end) {
        every i in first..end { labels[i] == :fixation }
      }
    }
  }
}

// Whether each fixation is at rest, and goes on for as long as the rest does.
spec fn do_fixations_fill_rests(motions: [Motion], labels: [Label]) -> Bool {
  every i, label in labels {
    if label == :fixation {
      motions.get(i) == :resting
        and (motions.get(i + 1) != :resting or labels.get(i + 1) == :fixation)
    }
  }
}

// Whether each run of blink labels has a lost sample in it.
spec fn do_blinks_hold_losses(motions: [Motion], labels: [Label]) -> Bool {
  every first in 0..labels.size {
    every end in first + 1..=labels.size {
      if is_run(labels, :blink, first, end) {
        any i in first..end { motions.get(i) == :lost }
      }
    }
  }
}

// A closing or opening eyelid drags the measured position, and may pause on its way. So all that
// lies between two fixations is a blink if any of it is lost.
pub fn label_samples(recording: Recording, motions: [Motion], min_fixation: Int) -> List<Label> {
  require motions.size == recording.size()
  proved require rests_begin_at_positions(recording, motions)
  claim result.size == motions.size
  claim are_fixations_valid(recording.trial, result, min_fixation)
  claim every i in 0..result.size {
    if motions[i] == :lost { result[i] == :blink }
  }

  claim every i in 1..result.size {
    result[i - 1] == result[i] or result[i - 1] == :fixation or result[i] == :fixation
  }

  claim do_blinks_hold_losses(motions, result)
  claim do_fixations_fill_rests(motions, result)
  claim are_long_rests_fixations(recording.trial, motions, result, min_fixation)

  draft = label_without_blinks(recording, motions, min_fixation)
  var labels = List<Label>()
  while labels.size < draft.size {
    invariant labels.size <= draft.size
    invariant labels.size == 0 or draft.get(labels.size - 1) != draft.get(labels.size)
    invariant every i, label in labels { (label == :fixation) == (draft[i] == :fixation) }
    invariant do_blinks_hold_losses(motions, labels)

    first = labels.size
    end = run_end(draft, first)
    labels.grow_to(end, if motions[first..end].has(:lost) { :blink } else { draft[first] })
  }

  labels
}

// Labels each rest that's long enough as a fixation, unless one stray would set its center, and all
// else as a saccade.
fn label_without_blinks(recording: Recording, motions: [Motion], min_fixation: Int) -> List<Label> {
  require motions.size == recording.size()
  proved require rests_begin_at_positions(recording, motions)
  claim result.size == motions.size
  claim every label in result { label != :blink }
  claim are_fixations_valid(recording.trial, result, min_fixation)
  claim do_fixations_fill_rests(motions, result)
  claim are_long_rests_fixations(recording.trial, motions, result, min_fixation)

  var labels = List<Label>()
  while labels.size < motions.size {
    invariant labels.size <= motions.size
    invariant labels.size == 0 or motions.get(labels.size - 1) != motions.get(labels.size)
    invariant are_fixations_valid(recording.trial, labels, min_fixation)

    first = labels.size
    end = run_end(motions, first)
    is_fixation = motions[first] == :resting
      and recording.duration(first, end) >= min_fixation
      and not would_stray_set_center(recording, first, end)
    labels.grow_to(end, if is_fixation { :fixation } else { :saccade })
  }

  labels
}

// The time that has one label, among the first `count` samples.
pub spec fn time_labeled(trial: Trial, labels: [Label], label: Label, count: Int) -> Int {
  range_list(0, count)
    .sum(i => if labels.get(i) == label { trial.time_at(i + 1) - trial.time_at(i) } else { 0 })
}

pub fn total_by_label(recording: Recording, labels: [Label]) -> LabelTimes {
  spec trial = recording.trial

  require labels.size == recording.size()
  claim result.fixation == time_labeled(trial, labels, :fixation, labels.size)
  claim result.saccade == time_labeled(trial, labels, :saccade, labels.size)
  claim result.blink == time_labeled(trial, labels, :blink, labels.size)
  claim result.fixation + result.saccade + result.blink == trial.end - trial.times[0]

  var times = LabelTimes { fixation: 0, saccade: 0, blink: 0 }
  for i, label in labels {
    // Each total is right so far, and together they cover the time that has passed.
    invariant 0 <= times.fixation == time_labeled(trial, labels, :fixation, i)
    invariant 0 <= times.saccade == time_labeled(trial, labels, :saccade, i)
    invariant 0 <= times.blink == time_labeled(trial, labels, :blink, i)
    invariant times.fixation + times.saccade + times.blink == trial.time_at(i) - trial.times[0]

    duration = recording.duration(i, i + 1)
    match label {
      :fixation => times.fixation += duration
      :saccade => times.saccade += duration
      :blink => times.blink += duration
    }
  }

  times
}
