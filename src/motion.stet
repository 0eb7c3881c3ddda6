// Decides, for each sample, whether the eye is at rest.
import ./recording { Recording }
import ./trial { Trial }

pub type Motion = lost | moving | resting

// Whether sample `i`'s speed is within `threshold`, and so is the one after any loss in its time.
pub spec fn is_slow(trial: Trial, speeds: [F64?], threshold: F64, i: Int) -> Bool {
  has_speed_within(speeds, threshold, i)
    and (trial.missing_in(i) == 0 or has_speed_within(speeds, threshold, i + 1))
}

spec fn has_speed_within(speeds: [F64?], threshold: F64, i: Int) -> Bool {
  0 <= i < speeds.size and speeds[i] is some(speed) and speed <= threshold
}

// Whether the samples in `first..end` begin and end at a position, and are all slow.
pub spec fn is_rest(trial: Trial, speeds: [F64?], threshold: F64, first: Int, end: Int) -> Bool {
  trial.has_position(first)
    and trial.has_position(end - 1)
    and every i in first..end { is_slow(trial, speeds, threshold, i) }
}

spec fn are_rests_found(trial: Trial, speeds: [F64?], threshold: F64, motions: [Motion]) -> Bool {
  every end in 0..=motions.size {
    every first in 0..end {
      if is_rest(trial, speeds, threshold, first, end) {
        every i in first..end { motions[i] == :resting }
      }
    }
  }
}

pub fn classify(recording: Recording, speeds: [F64?], threshold: F64) -> List<Motion> {
  require speeds.size == recording.size()
  spec trial = recording.trial
  spec is_lone_position = speeds.size == 1 and trial.missing_in(0) == 0

  claim result.size == speeds.size
  claim every i in 0..result.size {
    (result[i] == :lost) == (speeds[i] is none and not is_lone_position)
  }

  claim rests_begin_at_positions(recording, result)
  claim are_rests_found(trial, speeds, threshold, result)
  claim every i in 0..result.size {
    if result[i] == :resting {
      is_slow(trial, speeds, threshold, i)
        and (trial.has_position(i) or result.get(i + 1) == :resting)
    }
  }

  // A position with no speed is beside a loss, and so part of a blink, unless it's the whole trial.
  if speeds is [none] and recording.missing_in(0) == 0 { return [:moving] }

  var motions = List.filled_by(speeds.size, i => motion_at(recording, speeds, threshold, i))
  trim_rests(recording, edit motions)
  motions
}

// Samples that were dropped have to share the motion of the one before them.
fn motion_at(recording: Recording, speeds: [F64?], threshold: F64, i: Size) -> Motion {
  require i < speeds.size == recording.size()
  claim (result == :lost) == (speeds[i] is none)
  claim (result == :resting) == is_slow(recording.trial, speeds, threshold, i)

  speed = speeds[i] else return :lost
  stays_slow = recording.missing_in(i) == 0
    or (i + 1 < speeds.size and speeds[i + 1] is some(next) and next <= threshold)
  if speed <= threshold and stays_slow { :resting } else { :moving }
}

// Gives the empty samples at either end of a rest to the movement beside it.
pub fn trim_rests(recording: Recording, edit motions: List<Motion>) {
  require motions.size == recording.size()
  claim is_trimmed(recording.trial, old motions, motions)
  claim rests_begin_at_positions(recording, motions)
  claim every i in 0..motions.size {
    if motions[i] == :resting {
      recording.trial.has_position(i) or motions.get(i + 1) == :resting
    }
  }

  for i in 0..recording.size() {
    invariant is_trimmed(recording.trial, old motions, motions)

    if motions[i] == :resting and motions.get(i - 1) != :resting and recording.position(i) is none {
      motions[i] = :moving
    }
  }

  for i in reverse 0..recording.size() {
    // Trimming the ends keeps all that trimming the starts did.
    invariant is_trimmed(recording.trial, old motions, motions)
    invariant rests_begin_at_positions(recording, motions)

    if motions[i] == :resting and motions.get(i + 1) != :resting and recording.position(i) is none {
      motions[i] = :moving
    }
  }
}

// Whether the only changes are from resting to moving, and none is between two positions of a rest.
spec fn is_trimmed(trial: Trial, before: [Motion], after: [Motion]) -> Bool {
  after.size == before.size
    and (every i, motion in after {
      motion == before[i] or (before[i] == :resting and motion == :moving)
    })
    and every end in 0..=after.size {
      every first in 0..end {
        if trial.has_position(first)
            and trial.has_position(end - 1)
            and (every i in first..end { before[i] == :resting }) {
          every i in first..end { after[i] == :resting }
        }
      }
    }
}

pub spec fn rests_begin_at_positions(recording: Recording, motions: [Motion]) -> Bool {
  every i in 0..motions.size {
    if motions[i] == :resting {
      recording.trial.has_position(i) or (i > 0 and motions[i - 1] == :resting)
    }
  }
}
