// Decides, for each sample alone, whether the eye is at rest.
import ./recording { Recording }
import ./trial { Trial }

pub type Motion = lost | moving | resting

pub spec fn is_slow(speeds: [F64?], threshold: F64, i: Int) -> Bool {
  0 <= i < speeds.size and speeds[i] is some(speed) and speed <= threshold
}

// Whether the samples in `first..end` begin at a position, and all have speeds within `threshold`.
pub spec fn is_rest(trial: Trial, speeds: [F64?], threshold: F64, first: Int, end: Int) -> Bool {
  trial.has_position(first) and every i in first..end { is_slow(speeds, threshold, i) }
}

pub fn classify(recording: Recording, speeds: [F64?], threshold: F64) -> List<Motion> {
  require speeds.size == recording.size()
  spec is_lone_position = speeds.size == 1 and recording.trial.missing_in(0) == 0

  claim result.size == speeds.size
  claim every i in 0..result.size {
    (result[i] == :lost) == (speeds[i] is none and not is_lone_position)
  }

  claim rests_begin_at_positions(recording, result)
  claim every i in 0..result.size {
    (result[i] == :resting)
      == (is_slow(speeds, threshold, i)
        and (recording.trial.has_position(i) or result.get(i - 1) == :resting))
  }

  // A position with no speed is beside a loss, and so part of a blink, unless it's the whole trial.
  if speeds is [none] and recording.missing_in(0) == 0 { return [:moving] }

  var motions = List<Motion>()
  for i, speed in speeds {
    invariant motions.size == i

    // A short loss has the speed of the position after it, so this checks the one before it.
    may_rest = recording.position(i) is not none or (i > 0 and motions[i - 1] == :resting)
    motions.push(match speed {
      none => :lost
      some(known) if known <= threshold and may_rest => :resting
      some(_) => :moving
    })
  }

  motions
}

pub spec fn rests_begin_at_positions(recording: Recording, motions: [Motion]) -> Bool {
  every i in 0..motions.size {
    if motions[i] == :resting {
      recording.trial.has_position(i) or (i > 0 and motions[i - 1] == :resting)
    }
  }
}
