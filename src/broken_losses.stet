// Keeps fixations out of a broken loss: one that's over `max_gap` in all, though positions break it
// into shorter ones. The speeds can't do that, since their medians remove far positions that lie in
// different directions.
import ./labels { Label, label_samples }
import ./motion { Motion, rests_begin_at_positions, trim_rests }
import ./recording { Recording }
import ./screen { Point }
import ./strays { is_stray, may_hang_on_stray }
import ./trial { Trial }

// Which positions end a loss, by showing that the eye is back on its look. A stray never does.
pub type Ending =
  // Any position that's no stray does. The promise to callers is in these terms, as they depend on
  // no label or setting. Fewer positions end a loss in the two cases below, so each keeps it.
  | anywhere
  // Only one that's in a fixation, by these labels. Labeling uses this. It can't go by nearness as
  // joining does, since a look may drift and `join_distance` alone mustn't change a label.
  | in_fixation([Label])
  // Only one within some degrees of either of two centers. Joining uses this, since the samples
  // between two fixations are in none, and only where they lie can show that they're on the look.
  | near(Point, Point, F64)

pub spec fn ends_loss(trial: Trial, ending: Ending, i: Int) -> Bool {
  opaque
  trial.has_position(i) and not trial.is_stray(i) and match ending {
    :anywhere => true
    :in_fixation(labels) => labels.get(i) == :fixation or any before in 0..i {
      trial.are_neighbors(before, i)
        and labels.get(before) == :fixation
        and trial.missing_in(before) > 0
    }
    :near(a, b, degrees) => trial.screen.degrees_between(a, trial.point(i)) <= degrees
      or trial.screen.degrees_between(b, trial.point(i)) <= degrees
  }
}

// Whether `first..end` begins and ends with missing time, has over `max_gap` of it, and has no
// position that ends a loss. One plain long loss is the simplest case.
pub spec fn is_broken_loss(
  trial: Trial,
  ending: Ending,
  first: Int,
  end: Int,
  max_gap: Int,
) -> Bool {
  0 <= first < end <= trial.times.size
    and trial.missing_in(first) > 0
    and trial.missing_in(end - 1) > 0
    and trial.missing_before(end) - trial.missing_before(first) > max_gap
    and every i in first + 1..end { not ends_loss(trial, ending, i) }
}

// Whether a whole broken loss lies within the samples `from..to`.
pub spec fn span_holds_broken_loss(
  trial: Trial,
  ending: Ending,
  from: Int,
  to: Int,
  max_gap: Int,
) -> Bool {
  opaque
  any end in from + 1..=to {
    any first in from..end { is_broken_loss(trial, ending, first, end, max_gap) }
  }
}

spec fn sample_is_in_broken_loss(trial: Trial, ending: Ending, i: Int, max_gap: Int) -> Bool {
  opaque
  any first in 0..=i {
    any end in i + 1..=trial.times.size { is_broken_loss(trial, ending, first, end, max_gap) }
  }
}

// Whether no stray could set the center of the samples in `first..end`, or put any of them in a
// long loss. Strays elsewhere among them don't matter.
pub spec fn is_safe_from_strays(trial: Trial, first: Int, end: Int, max_gap: Int) -> Bool {
  opaque
  not may_hang_on_stray(trial, first, end)
    and not trial.is_stray(first)
    and not trial.is_stray(end - 1)
    and (trial.missing_in(end - 1) == 0 or any next in end..trial.times.size {
      trial.are_neighbors(end - 1, next) and not trial.is_stray(next)
    })
    and every from in first..end {
      every to in from + 1..=trial.times.size {
        not is_broken_loss(trial, :anywhere, from, to, max_gap)
      }
    }
}

// Returns where the first broken loss within the samples `from..to` begins and ends.
pub fn first_broken_loss(
  recording: Recording,
  ending: Ending,
  from: Size,
  to: Size,
  max_gap: Int,
) -> (Size, Size)? {
  spec trial = recording.trial

  require from <= to <= recording.size()
  claim (result is not none) == span_holds_broken_loss(trial, ending, from, to, max_gap)

  // It's whole, so any other is either a part of it or comes after it.
  claim if result is some((first, end)) {
    from <= first < end <= to
      and is_broken_loss(trial, ending, first, end, max_gap)
      and every start in from..end {
        every stop in start + 1..=to {
          if is_broken_loss(trial, ending, start, stop, max_gap) { first <= start and stop <= end }
        }
      }
  }

  var first = from
  while first < to {
    // No broken loss begins before `first`.
    invariant from <= first <= to
    invariant every start in from..first {
      every stop in start + 1..=to { not is_broken_loss(trial, ending, start, stop, max_gap) }
    }

    if recording.missing_in(first) == 0 {
      first += 1
      continue
    }

    (end, missing) = follow_loss(recording, ending, first, to)
    if missing > max_gap { return (first, end) }
    proof missing_only_grows(recording, to)
    first = end
  }

  none
}

// Adds up the missing time from sample `first` until a position ends the loss, or until `to`.
// Returns where the last of that time ends, and the total.
fn follow_loss(recording: Recording, ending: Ending, first: Size, to: Size) -> (Size, Int) {
  spec trial = recording.trial

  require first < to <= recording.size()
  claim first < result.0 <= to
  claim result.0 == first + 1 or trial.missing_in(result.0 - 1) > 0
  claim result.1 == trial.missing_before(result.0) - trial.missing_before(first)
  claim every i in first + 1..result.0 { not ends_loss(trial, ending, i) }
  claim every later in result.0..to {
    trial.missing_in(later) == 0 or any i in result.0..=later { ends_loss(trial, ending, i) }
  }

  var end = first + 1, missing = recording.missing_in(first)
  for i in first + 1..to {
    // Nothing is missing from `end` to here, and no position so far ends the loss.
    invariant first < end <= i and (end == first + 1 or trial.missing_in(end - 1) > 0)
    invariant trial.missing_before(i) == trial.missing_before(end)
    invariant 0 <= missing <= trial.time_at(i) - trial.time_at(first)
    invariant every j in first + 1..i { not ends_loss(trial, ending, j) }

    if is_back_on_look(recording, ending, i) { break }
    if recording.missing_in(i) > 0 {
      missing += recording.missing_in(i)
      end = i + 1
    }
  }

  (end, missing)
}

fn is_back_on_look(recording: Recording, ending: Ending, i: Size) -> Bool {
  require i < recording.size()
  claim result == ends_loss(recording.trial, ending, i)

  point = recording.position(i) else return false
  screen = recording.trial.screen
  is_on_look = match ending {
    :anywhere => true
    :in_fixation(labels) => labels.get(i) == :fixation or follows_drop(recording, labels, i)
    :near(a, b, degrees) =>
      screen.degrees_between(a, point) <= degrees or screen.degrees_between(b, point) <= degrees
  }

  is_on_look and not is_stray(recording, i)
}

// Whether sample `i`'s position follows the samples dropped at a fixation's end. It's then at rest
// too, though it has the label of those dropped after it.
fn follows_drop(recording: Recording, labels: [Label], i: Size) -> Bool {
  require i < recording.size()

  before = recording.previous_position(i)
  labels.get(before) == :fixation and recording.missing_in(before) > 0
}

// Ends the rests at each broken loss, from its first missing time to its last.
pub fn without_broken_losses(
  recording: Recording,
  motions: [Motion],
  min_fixation: Int,
  max_gap: Int,
) -> List<Motion> {
  spec trial = recording.trial

  require motions.size == recording.size()
  proved require rests_begin_at_positions(recording, motions)
  claim result.size == motions.size
  claim every i, motion in result {
    motion == motions[i] or (motions[i] == :resting and motion == :moving)
  }

  claim rests_begin_at_positions(recording, result)
  claim every i, motion in result {
    if motion == :resting { trial.has_position(i) or result.get(i + 1) == :resting }
  }

  claim every end in 0..=result.size {
    every first in 0..end {
      if is_broken_loss(trial, :anywhere, first, end, max_gap) {
        every i in first..end { result[i] != :resting }
      }
    }
  }

  claim every end in 0..=result.size {
    every first in 0..end {
      if trial.has_position(first)
          and trial.has_position(end - 1)
          and (every i in first..end { motions[i] == :resting })
          and trial.time_at(end) - trial.time_at(first) >= min_fixation
          and is_safe_from_strays(trial, first, end, max_gap) {
        every i in first..end { result[i] == :resting }
      }
    }
  }

  // Only a position in a fixation ends a loss, but the fixations in turn depend on the losses. So
  // this goes by a draft, labeled as if no loss were broken. Going by `motions` instead would let a
  // few far positions end a loss by seeming to rest, however briefly.
  draft = label_samples(recording, motions, min_fixation)
  is_broken = mark_broken_losses(recording, :in_fixation(draft), max_gap)
  prove every end in 0..=motions.size {
    every first in 0..end {
      if is_broken_loss(trial, :anywhere, first, end, max_gap) {
        every i in first..end { is_broken[i] }
      }
    }
  } by {
    strays_end_no_loss(trial, :in_fixation(draft), first, end, max_gap)
  }

  prove every end in 0..=motions.size {
    every first in 0..end {
      if trial.has_position(first)
          and trial.has_position(end - 1)
          and (every i in first..end { motions[i] == :resting })
          and trial.time_at(end) - trial.time_at(first) >= min_fixation
          and is_safe_from_strays(trial, first, end, max_gap) {
        every i in first..end { not is_broken[i] }
      }
    }
  } by {
    safe_fixation_is_whole(trial, draft, first, end, max_gap)
  }

  var kept = List.filled_by(motions.size, i => {
    if is_broken[i] and motions[i] == :resting { Motion.moving } else { motions[i] }
  })

  trim_rests(recording, edit kept)
  kept
}

// Returns, for each sample, whether it's in a broken loss.
fn mark_broken_losses(recording: Recording, ending: Ending, max_gap: Int) -> List<Bool> {
  spec trial = recording.trial

  claim result.size == recording.size()
  claim every i in 0..result.size {
    result[i] == sample_is_in_broken_loss(trial, ending, i, max_gap)
  }

  var is_broken = List.filled(recording.size(), false), from = 0
  while from < recording.size() {
    // Nothing is marked wrongly, and each broken loss that begins before `from` is marked.
    invariant is_broken.size == recording.size() and from <= recording.size()
    invariant every i in 0..is_broken.size {
      if is_broken[i] { sample_is_in_broken_loss(trial, ending, i, max_gap) }
    }

    invariant every start in 0..from {
      every stop in start + 1..=recording.size() {
        if is_broken_loss(trial, ending, start, stop, max_gap) {
          every i in start..stop { is_broken[i] }
        }
      }
    }

    (first, end) = first_broken_loss(recording, ending, from, recording.size(), max_gap) else break
    is_broken[first..end].fill(true)
    from = end
  }

  is_broken
}

// A loss that only strays break up is a broken loss, whichever other positions would end one.
pub proof fn strays_end_no_loss(trial: Trial, ending: Ending, first: Int, end: Int, max_gap: Int) {
  claim if is_broken_loss(trial, :anywhere, first, end, max_gap) {
    is_broken_loss(trial, ending, first, end, max_gap)
  }
}

proof fn missing_only_grows(recording: Recording, count: Int) {
  spec trial = recording.trial

  require 0 <= count <= recording.size()

  claim every j in 0..=count {
    every i in 0..j { trial.missing_before(i) <= trial.missing_before(j) }
  }

  if count > 0 { missing_only_grows(recording, count - 1) }
}

// The positions at a fixation's ends are on a look, so no loss reaches into it from outside.
proof fn safe_fixation_is_whole(trial: Trial, labels: [Label], first: Int, end: Int, max_gap: Int) {
  spec ending = Ending.in_fixation(labels)

  require 0 <= first < end <= labels.size, labels.size == trial.times.size
  require trial.has_position(first), trial.has_position(end - 1)
  require is_safe_from_strays(trial, first, end, max_gap)
  require every i in first..end { labels[i] == :fixation }

  claim every i in first..end { not sample_is_in_broken_loss(trial, ending, i, max_gap) }

  prove every i in first..end {
    if trial.has_position(i) and not trial.is_stray(i) { ends_loss(trial, ending, i) }
  }

  prove every from in 0..end {
    every to in max(from, first) + 1..=labels.size {
      not is_broken_loss(trial, ending, from, to, max_gap)
    }
  } by {
    prove ends_loss(trial, ending, first) and ends_loss(trial, ending, end - 1)
    prove from < first or not is_broken_loss(trial, :anywhere, from, to, max_gap)
    prove trial.missing_in(end - 1) == 0 or any next in end..labels.size {
      trial.are_neighbors(end - 1, next) and ends_loss(trial, ending, next)
    }
  }
}

// A still eye has no strays, so only a plain long loss could cut its rest.
pub proof fn still_is_safe(recording: Recording, max_gap: Int) {
  spec trial = recording.trial
  spec size = trial.times.size

  require trial.is_still(), trial.missing_in(size - 1) == 0
  require every last in 0..size {
    every first in 0..=last { not trial.is_long_loss(first, last, max_gap) }
  }

  claim is_safe_from_strays(trial, 0, size, max_gap)

  prove every i in 0..size { not trial.is_stray(i) }
  prove every from in 0..size {
    every to in from + 1..=size { not is_broken_loss(trial, :anywhere, from, to, max_gap) }
  } by {
    missing_in_one_loss(trial, from, to)
  }
}

pub proof fn missing_in_one_loss(trial: Trial, first: Int, end: Int) {
  require 0 <= first < end
  claim if every i in first + 1..end { not trial.has_position(i) } {
    trial.missing_before(end) - trial.missing_before(first)
      == trial.missing_in(first) + trial.time_at(end) - trial.time_at(first + 1)
  }

  if first + 1 < end { missing_in_one_loss(trial, first, end - 1) }
}
