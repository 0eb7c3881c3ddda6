// Sorts the losses of tracking into short ones, which a fixation may bridge, and blinks.
import ./recording { Recording }
import ./trial { Trial }

// A time with no data: whatever was dropped after one position, and the empty samples up to the
// next. A dropped sample has no label of its own, so the one before it stands for it. Times
// are from the trial's start.
pub data Loss { first_sample: Size, end_sample: Size, start: Int, end: Int }
  where first_sample < end_sample and 0 <= start < end

// Whether these are all of the trial's losses, each one whole, in order.
pub spec fn are_losses_of(trial: Trial, losses: [Loss]) -> Bool {
  opaque
  are_losses_before(trial, losses, trial.times.size)
}

spec fn are_losses_before(trial: Trial, losses: [Loss], count: Int) -> Bool {
  (every loss in losses { is_loss_of(trial, loss) and loss.end_sample <= count })
    and (every k in 0..losses.size {
      every j in 0..k { losses[j].end_sample <= losses[k].first_sample }
    })
    and every i in 0..count {
      if trial.missing_in(i) > 0 {
        any loss in losses { loss.first_sample <= i < loss.end_sample }
      }
    }
}

spec fn is_loss_of(trial: Trial, loss: Loss) -> Bool {
  (first, end) = (loss.first_sample, loss.end_sample)
  end <= trial.times.size
    and trial.missing_in(first) > 0
    and (first == 0 or trial.has_position(first) or trial.missing_in(first - 1) == 0)
    and (every i in first + 1..end { not trial.has_position(i) })
    and (end == trial.times.size or trial.has_position(end))
    and loss.start == trial.time_at(first + 1) - trial.missing_in(first) - trial.time_at(0)
    and loss.end == trial.time_at(end) - trial.time_at(0)
}

pub fn list_losses(recording: Recording) -> List<Loss> {
  spec trial = recording.trial

  claim are_losses_of(trial, result)

  var losses = List<Loss>(), from = 0
  while from < recording.size() {
    // Each pass stops at a position, so no loss is split between two passes.
    invariant from == 0 or from == recording.size() or trial.has_position(from)
    invariant are_losses_before(trial, losses, from)

    to = recording.next_position(from)
    missing = recording.missing_in(from)
    first = if missing > 0 { from } else { from + 1 }
    if first < to {
      losses.push(Loss {
        first_sample: first,
        end_sample: to,
        start: recording.duration(0, from + 1) - missing,
        end: recording.duration(0, to),
      })
    }

    from = to
  }

  losses
}

// Whether each loss from `first` to `last` is linked to the next: the tracked time between the two
// is shorter than each, and than `min_fixation`.
spec fn is_chain(losses: [Loss], first: Int, last: Int, min_fixation: Int) -> Bool {
  0 <= first <= last < losses.size and every k in first..last {
    (a, b) = (losses[k], losses[k + 1])
    tracked = b.start - a.end
    tracked < a.end - a.start and tracked < b.end - b.start and tracked < min_fixation
  }
}

spec fn is_long_chain(
  losses: [Loss],
  first: Int,
  last: Int,
  max_gap: Int,
  min_fixation: Int,
) -> Bool {
  is_chain(losses, first, last, min_fixation) and losses[last].end - losses[first].start > max_gap
}

// Whether any of sample `i`'s time is in a chain of one loss or more that's longer than `max_gap`.
pub spec fn is_in_long_chain(losses: [Loss], i: Int, max_gap: Int, min_fixation: Int) -> Bool {
  opaque
  any last in 0..losses.size {
    any first in 0..=last {
      is_long_chain(losses, first, last, max_gap, min_fixation)
        and losses[first].first_sample <= i < losses[last].end_sample
    }
  }
}

// Returns, for each sample, whether it lies in a loss that can't be bridged. That's a long chain,
// with the positions inside it, or a loss that reaches an end of the trial and so has no position
// on one side.
pub fn find_lost(recording: Recording, max_gap: Int, min_fixation: Int) -> List<Bool> {
  require max_gap >= 0
  spec trial = recording.trial

  claim result.size == recording.size()
  claim every i in 0..result.size {
    result[i]
      == (trial.is_lost(i, max_gap)
        or is_in_long_chain(list_losses(recording), i, max_gap, min_fixation))
  }

  claim every last in 0..result.size {
    every first in 0..=last {
      if trial.is_long_loss(first, last, max_gap) { result[last] }
    }
  }

  losses = list_losses(recording)
  var is_lost = find_long_chains(recording, losses, max_gap, min_fixation)
  for done, loss in losses {
    // Nothing is marked wrongly, the long chains stay marked, and the losses so far are settled.
    invariant is_lost.size == recording.size()
    invariant every i in 0..is_lost.size {
      if is_lost[i] {
        trial.is_lost(i, max_gap) or is_in_long_chain(losses, i, max_gap, min_fixation)
      }
    }

    invariant every i in 0..is_lost.size {
      if is_in_long_chain(losses, i, max_gap, min_fixation) { is_lost[i] }
    }

    invariant every k in 0..done {
      every i in losses[k].first_sample..losses[k].end_sample {
        if trial.is_lost(i, max_gap) { is_lost[i] }
      }
    }

    proof long_or_at_edge(recording, loss, max_gap)
    prove if loss.end - loss.start > max_gap {
      is_long_chain(losses, done, done, max_gap, min_fixation)
    }

    if loss.start == 0 or loss.end_sample == recording.size() {
      is_lost[loss.first_sample..loss.end_sample].fill(true)
    }
  }

  is_lost
}

fn find_long_chains(
  recording: Recording,
  losses: [Loss],
  max_gap: Int,
  min_fixation: Int,
) -> List<Bool> {
  proved require are_losses_of(recording.trial, losses)
  claim result.size == recording.size()
  claim every i in 0..result.size {
    result[i] == is_in_long_chain(losses, i, max_gap, min_fixation)
  }

  prove every k in 0..losses.size {
    every j in 0..k { losses[j].end <= losses[k].start }
  }

  var is_lost = List.filled(recording.size(), false), first = 0
  while first < losses.size {
    // Each pass takes a whole chain, and just the long ones so far are marked.
    invariant not is_chain(losses, first - 1, first, min_fixation)
    invariant every i in 0..is_lost.size {
      if is_lost[i] { is_in_long_chain(losses, i, max_gap, min_fixation) }
    }

    invariant every to in 0..first {
      every from in 0..=to {
        if is_long_chain(losses, from, to, max_gap, min_fixation) {
          every i in losses[from].first_sample..losses[to].end_sample { is_lost[i] }
        }
      }
    }

    last = last_in_chain(losses, first, min_fixation)
    if losses[last].end - losses[first].start > max_gap {
      is_lost[losses[first].first_sample..losses[last].end_sample].fill(true)
    }

    first = last + 1
  }

  is_lost
}

fn last_in_chain(losses: [Loss], first: Size, min_fixation: Int) -> Size {
  require first < losses.size
  claim is_chain(losses, first, result, min_fixation)
  claim not is_chain(losses, result, result + 1, min_fixation)

  var last = first
  while last + 1 < losses.size and are_linked(losses[last], losses[last + 1], min_fixation) {
    last += 1
  }

  last
}

fn are_linked(a: Loss, b: Loss, min_fixation: Int) -> Bool {
  b.start - a.end < min(min_fixation, min(a.end - a.start, b.end - b.start))
}

// Only the positions on either side of a loss could bridge it.
proof fn long_or_at_edge(recording: Recording, loss: Loss, max_gap: Int) {
  spec trial = recording.trial
  spec is_blink =
    loss.end - loss.start > max_gap or loss.start == 0 or loss.end_sample == trial.times.size

  require is_loss_of(trial, loss)

  claim every i in loss.first_sample..loss.end_sample { trial.is_lost(i, max_gap) == is_blink }
}
