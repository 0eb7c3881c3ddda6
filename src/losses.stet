// Sorts the losses of tracking into short ones, which a fixation may bridge, and blinks.
import ./recording { Recording }

// Returns, for each sample, whether it lies in a loss that can't be bridged. That's one that is
// longer than `max_gap`, or that reaches an end of the trial and so has no position on one side.
pub fn find_lost(recording: Recording, max_gap: Int) -> List<Bool> {
  require max_gap >= 0
  spec trial = recording.trial

  claim result.size == recording.size()
  claim every i in 0..result.size { result[i] == trial.is_lost(i, max_gap) }
  claim every last in 0..result.size {
    every first in 0..=last {
      if trial.is_long_loss(first, last, max_gap) { result[last] }
    }
  }

  var is_lost = List<Bool>()
  while is_lost.size < recording.size() {
    // Each pass stops at a position, so no loss is split between two passes.
    invariant is_lost.size == 0
      or is_lost.size == recording.size()
      or trial.has_position(is_lost.size)

    // A loss is whatever was dropped after one position, and the empty samples up to the next.
    start = is_lost.size
    end = next_position(recording, start)
    dropped = recording.missing_in(start)
    loss = dropped + recording.duration(start + 1, end)
    is_at_edge = recording.position(start) is none or end == recording.size()
    is_blink = loss > max_gap or is_at_edge

    // No other pair of positions could bridge these samples.
    prove is_blink == not trial.is_bridge(start, end, max_gap)

    // A dropped sample has no label of its own, so the one before it stands for it.
    is_lost.push(is_blink and dropped > 0)
    is_lost.grow_to(end, is_blink)
  }

  is_lost
}

// Returns the first sample after `start` that has a position, or else the number of samples.
fn next_position(recording: Recording, start: Size) -> Size {
  require start < recording.size()
  claim start < result <= recording.size()
  claim every i in start + 1..result { not recording.trial.has_position(i) }
  claim result == recording.size() or recording.trial.has_position(result)

  for i in start + 1..recording.size() {
    if recording.position(i) is not none { return i }
  }

  recording.size()
}
