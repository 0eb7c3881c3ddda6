// Keeps fixations out of a long loss that strays break up. The speeds can't do that, since their
// medians remove strays that lie in different directions.
import ./labels { Label, label_samples }
import ./motion { Motion, rests_begin_at_positions, trim_rests }
import ./recording { Recording }
import ./strays { is_stray, may_hang_on_stray }
import ./trial { Trial }

// Whether no stray could set the center of the samples in `first..end`, or put any of them in a
// long loss. Strays elsewhere among them don't matter.
pub spec fn is_safe_from_strays(trial: Trial, first: Int, end: Int, max_gap: Int) -> Bool {
  opaque
  not may_hang_on_stray(trial, first, end)
    and not trial.is_stray(first)
    and not trial.is_stray(end - 1)
    and (trial.missing_in(end - 1) == 0 or any next in end..trial.times.size {
      trial.are_neighbors(end - 1, next) and not trial.is_stray(next)
    })
    and every from in first..end {
      every to in from + 1..=trial.times.size { not trial.is_broken_loss(from, to, max_gap) }
    }
}

// Ends the rests at each such loss, from its first missing time to its last.
pub fn without_broken_losses(
  recording: Recording,
  motions: [Motion],
  min_fixation: Int,
  max_gap: Int,
) -> List<Motion> {
  spec trial = recording.trial

  require motions.size == recording.size()
  proved require rests_begin_at_positions(recording, motions)
  claim result.size == motions.size
  claim every i, motion in result {
    motion == motions[i] or (motions[i] == :resting and motion == :moving)
  }

  claim rests_begin_at_positions(recording, result)
  claim every i, motion in result {
    if motion == :resting { trial.has_position(i) or result.get(i + 1) == :resting }
  }

  claim every end in 0..=result.size {
    every first in 0..end {
      if trial.is_broken_loss(first, end, max_gap) {
        every i in first..end { result[i] != :resting }
      }
    }
  }

  claim every end in 0..=result.size {
    every first in 0..end {
      if trial.has_position(first)
          and trial.has_position(end - 1)
          and (every i in first..end { motions[i] == :resting })
          and trial.time_at(end) - trial.time_at(first) >= min_fixation
          and is_safe_from_strays(trial, first, end, max_gap) {
        every i in first..end { result[i] == :resting }
      }
    }
  }

  draft = label_samples(recording, motions, min_fixation)
  is_broken = find_broken_losses(recording, draft, max_gap)
  prove every end in 0..=motions.size {
    every first in 0..end {
      if trial.is_broken_loss(first, end, max_gap) {
        every i in first..end { is_broken[i] }
      }
    }
  } by {
    prove is_unseen_for_long(trial, draft, first, end, max_gap)
  }

  prove every end in 0..=motions.size {
    every first in 0..end {
      if trial.has_position(first)
          and trial.has_position(end - 1)
          and (every i in first..end { motions[i] == :resting })
          and trial.time_at(end) - trial.time_at(first) >= min_fixation
          and is_safe_from_strays(trial, first, end, max_gap) {
        every i in first..end { not is_broken[i] }
      }
    }
  } by {
    safe_fixation_is_whole(trial, draft, first, end, max_gap)
  }

  var kept = List.filled_by(motions.size, i => {
    if is_broken[i] and motions[i] == :resting { Motion.moving } else { motions[i] }
  })

  trim_rests(recording, edit kept)
  kept
}

// What `is_on_look` finds.
spec fn shows_look(trial: Trial, labels: [Label], i: Int) -> Bool {
  opaque
  trial.has_position(i)
    and not trial.is_stray(i)
    and (labels.get(i) == :fixation or any before in 0..i {
      trial.are_neighbors(before, i)
        and labels.get(before) == :fixation
        and trial.missing_in(before) > 0
    })
}

// Whether `first..end` begins and ends with missing time, has over `max_gap` of it, and has no
// position on a look to break it up.
spec fn is_unseen_for_long(
  trial: Trial,
  labels: [Label],
  first: Int,
  end: Int,
  max_gap: Int,
) -> Bool {
  0 <= first < end <= trial.times.size
    and trial.missing_in(first) > 0
    and trial.missing_in(end - 1) > 0
    and trial.missing_before(end) - trial.missing_before(first) > max_gap
    and every i in first + 1..end { not shows_look(trial, labels, i) }
}

spec fn is_in_broken_loss(trial: Trial, labels: [Label], i: Int, max_gap: Int) -> Bool {
  opaque
  any first in 0..=i {
    any end in i + 1..=trial.times.size { is_unseen_for_long(trial, labels, first, end, max_gap) }
  }
}

// Returns, for each sample, whether it's among losses that add up to over `max_gap` with no
// position on a look between them.
fn find_broken_losses(recording: Recording, labels: [Label], max_gap: Int) -> List<Bool> {
  spec trial = recording.trial

  require labels.size == recording.size()
  claim result.size == labels.size
  claim every i in 0..result.size { result[i] == is_in_broken_loss(trial, labels, i, max_gap) }

  proof missing_only_grows(recording, labels.size)
  var is_broken = List.filled(labels.size, false), first = 0
  while first < labels.size {
    // Nothing is marked wrongly, and each long loss that begins before `first` is marked.
    invariant is_broken.size == labels.size and first <= labels.size
    invariant every i in 0..is_broken.size {
      if is_broken[i] { is_in_broken_loss(trial, labels, i, max_gap) }
    }

    invariant every from in 0..first {
      every to in from + 1..=labels.size {
        if is_unseen_for_long(trial, labels, from, to, max_gap) {
          every i in from..to { is_broken[i] }
        }
      }
    }

    if recording.missing_in(first) == 0 {
      first += 1
      continue
    }

    (end, missing) = loss_from(recording, labels, first)
    if missing > max_gap { is_broken[first..end].fill(true) }
    first = end
  }

  is_broken
}

// Follows a loss to the next position on a look. Returns where its last missing time ends, and how
// much it has.
fn loss_from(recording: Recording, labels: [Label], first: Size) -> (Size, Int) {
  spec trial = recording.trial

  require first < labels.size == recording.size()
  claim first < result.0 <= labels.size
  claim result.0 == first + 1 or trial.missing_in(result.0 - 1) > 0
  claim result.1 == trial.missing_before(result.0) - trial.missing_before(first)
  claim every i in first + 1..result.0 { not shows_look(trial, labels, i) }
  claim every later in result.0..labels.size {
    trial.missing_in(later) == 0 or any i in result.0..=later { shows_look(trial, labels, i) }
  }

  var end = first + 1, missing = recording.missing_in(first)
  for i in first + 1..labels.size {
    // Nothing is missing from `end` to here, and no position so far is on a look.
    invariant first < end <= i and (end == first + 1 or trial.missing_in(end - 1) > 0)
    invariant trial.missing_before(i) == trial.missing_before(end)
    invariant 0 <= missing <= trial.time_at(i) - trial.time_at(first)
    invariant every j in first + 1..i { not shows_look(trial, labels, j) }

    if is_on_look(recording, labels, i) { break }
    if recording.missing_in(i) > 0 {
      missing += recording.missing_in(i)
      end = i + 1
    }
  }

  (end, missing)
}

// Whether sample `i` has a position that's no stray, and is in a fixation. One that follows the
// samples dropped at a fixation's end is at rest too, though it has the label of those dropped
// after it.
fn is_on_look(recording: Recording, labels: [Label], i: Size) -> Bool {
  require i < labels.size == recording.size()
  claim result == shows_look(recording.trial, labels, i)

  if recording.position(i) is none { return false }
  before = recording.previous_position(i)
  follows_drop = labels.get(before) == :fixation and recording.missing_in(before) > 0
  (labels[i] == :fixation or follows_drop) and not is_stray(recording, i)
}

proof fn missing_only_grows(recording: Recording, count: Int) {
  spec trial = recording.trial

  require 0 <= count <= recording.size()

  claim every j in 0..=count {
    every i in 0..j { trial.missing_before(i) <= trial.missing_before(j) }
  }

  if count > 0 { missing_only_grows(recording, count - 1) }
}

// The positions at a fixation's ends are on a look, so no loss reaches into it from outside.
proof fn safe_fixation_is_whole(trial: Trial, labels: [Label], first: Int, end: Int, max_gap: Int) {
  require 0 <= first < end <= labels.size, labels.size == trial.times.size
  require trial.has_position(first), trial.has_position(end - 1)
  require is_safe_from_strays(trial, first, end, max_gap)
  require every i in first..end { labels[i] == :fixation }
  claim every i in first..end { not is_in_broken_loss(trial, labels, i, max_gap) }

  prove every i in first..end {
    if trial.has_position(i) and not trial.is_stray(i) { shows_look(trial, labels, i) }
  }

  prove every from in 0..end {
    every to in max(from, first) + 1..=labels.size {
      not is_unseen_for_long(trial, labels, from, to, max_gap)
    }
  } by {
    prove shows_look(trial, labels, first) and shows_look(trial, labels, end - 1)
    prove from < first or not trial.is_broken_loss(from, to, max_gap)
    prove trial.missing_in(end - 1) == 0 or any next in end..labels.size {
      trial.are_neighbors(end - 1, next) and shows_look(trial, labels, next)
    }
  }
}

// A still eye has no strays, so only a plain long loss could cut its rest.
pub proof fn still_is_safe(recording: Recording, max_gap: Int) {
  spec trial = recording.trial
  spec size = trial.times.size

  require trial.is_still(), trial.missing_in(size - 1) == 0
  require every last in 0..size {
    every first in 0..=last { not trial.is_long_loss(first, last, max_gap) }
  }

  claim is_safe_from_strays(trial, 0, size, max_gap)

  prove every i in 0..size { not trial.is_stray(i) }
  prove every from in 0..size {
    every to in from + 1..=size { not trial.is_broken_loss(from, to, max_gap) }
  } by {
    missing_in_one_loss(trial, from, to)
  }
}

proof fn missing_in_one_loss(trial: Trial, first: Int, end: Int) {
  require 0 <= first < end
  claim if every i in first + 1..end { not trial.has_position(i) } {
    trial.missing_before(end) - trial.missing_before(first)
      == trial.missing_in(first) + trial.time_at(end) - trial.time_at(first + 1)
  }

  if first + 1 < end { missing_in_one_loss(trial, first, end - 1) }
}
