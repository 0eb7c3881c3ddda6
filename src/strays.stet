// Tells the positions that are far from their neighbors, which may be the tracker's mistakes.
import ./recording { Recording }
import ./trial { Trial }

// In degrees. This is no setting, as neither `max_radius` nor an unused `join_distance` may change
// a label.
const stray_distance = 1.0

pub fn is_stray(recording: Recording, i: Size) -> Bool {
  spec trial = recording.trial

  require i < recording.size()
  claim result == trial.is_stray(i)

  if recording.position(i) is none { return false }
  (before, after) = (recording.previous_position(i), recording.next_position(i))
  prove every j in 0..recording.size() { trial.are_neighbors(i, j) == (j == before or j == after) }
  (has_before, has_after) = (before >= 0, after < recording.size())
  (has_before or has_after)
    and (not has_before or are_far(recording, i, before))
    and (not has_after or are_far(recording, i, after))
}

fn are_far(recording: Recording, i: Size, j: Size) -> Bool {
  require i < recording.size(), j < recording.size()

  recording.position(i) is some(a)
    and recording.position(j) is some(b)
    and recording.trial.screen.degrees_between(a, b) > stray_distance
}

// Whether the samples in `first..end` have a stray, and too few positions for a median to outvote
// it.
pub spec fn hangs_on_stray(trial: Trial, first: Int, end: Int) -> Bool {
  opaque
  trial.count_positions(first, end) < 3 and any i in first..end { trial.is_stray(i) }
}

// Whether they do, or would with some of the samples around them.
pub spec fn may_hang_on_stray(trial: Trial, first: Int, end: Int) -> Bool {
  opaque
  any from in 0..=first {
    any to in end..=trial.times.size { hangs_on_stray(trial, from, to) }
  }
}

pub fn would_stray_set_center(recording: Recording, first: Size, end: Size) -> Bool {
  spec trial = recording.trial

  require first <= end <= recording.size()
  claim result == hangs_on_stray(trial, first, end)

  var positions = 0, has_stray = false
  for i in first..end {
    invariant positions == trial.count_positions(first, i) and positions < 3
    invariant has_stray == any j in first..i { trial.is_stray(j) }

    if recording.position(i) is not none { positions += 1 }
    if positions == 3 { return false }
    if is_stray(recording, i) { has_stray = true }
  }

  has_stray
}
