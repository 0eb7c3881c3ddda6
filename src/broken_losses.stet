// Keeps fixations out of a long loss that strays break up. The speeds can't do that, since their
// medians remove strays that lie in different directions.
import ./labels { Label, label_samples }
import ./motion { Motion, rests_begin_at_positions, trim_rests }
import ./recording { Recording }
import ./strays { is_stray, may_hang_on_stray, previous_position }
import ./trial { Trial }

// Whether no stray could set the center of the samples in `first..end`, or put any of them in a
// long loss. Strays elsewhere among them don't matter.
pub spec fn is_safe_from_strays(trial: Trial, first: Int, end: Int, max_gap: Int) -> Bool {
  opaque
  not may_hang_on_stray(trial, first, end)
    and not trial.is_stray(first)
    and not trial.is_stray(end - 1)
    and (trial.missing_in(end - 1) == 0 or any next in end..trial.times.size {
      trial.are_neighbors(end - 1, next) and not trial.is_stray(next)
    })
    and every from in first..end {
      every to in from + 1..=trial.times.size { not trial.is_broken_loss(from, to, max_gap) }
    }
}

// Ends the rests at each such loss, from its first missing time to its last.
pub fn without_broken_losses(
  recording: Recording,
  motions: [Motion],
  min_fixation: Int,
  max_gap: Int,
) -> List<Motion> {
  require motions.size == recording.size()
  proved require rests_begin_at_positions(recording, motions)
  claim result.size == motions.size
  claim rests_begin_at_positions(recording, result)

  draft = label_samples(recording, motions, min_fixation)
  is_broken = find_broken_losses(recording, draft, max_gap)
  var kept = List.filled_by(motions.size, i => {
    if is_broken[i] and motions[i] == :resting { Motion.moving } else { motions[i] }
  })

  trim_rests(recording, edit kept)
  kept
}

// Returns, for each sample, whether it's among losses that add up to over `max_gap` with no
// position on a look between them.
fn find_broken_losses(recording: Recording, labels: [Label], max_gap: Int) -> List<Bool> {
  require labels.size == recording.size()
  claim result.size == labels.size

  var is_broken = List.filled(labels.size, false), first = 0
  while first < labels.size {
    if recording.missing_in(first) == 0 {
      first += 1
      continue
    }

    (end, missing) = loss_from(recording, labels, first)
    if missing > max_gap { is_broken[first..end].fill(true) }
    first = end
  }

  is_broken
}

// Follows a loss to the next position on a look. Returns where its last missing time ends, and how
// much it has.
fn loss_from(recording: Recording, labels: [Label], first: Size) -> (Size, Int) {
  require first < labels.size == recording.size()
  claim first < result.0 <= labels.size

  var end = first + 1, missing = recording.missing_in(first)
  for i in first + 1..labels.size {
    if is_on_look(recording, labels, i) { break }
    if recording.missing_in(i) > 0 {
      missing += recording.missing_in(i)
      end = i + 1
    }
  }

  (end, missing)
}

// Whether sample `i` has a position that's no stray, and is in a fixation. One that follows the
// samples dropped at a fixation's end is at rest too, though it has the label of those dropped
// after it.
fn is_on_look(recording: Recording, labels: [Label], i: Size) -> Bool {
  require i < labels.size == recording.size()

  if recording.position(i) is none { return false }
  before = previous_position(recording, i)
  follows_drop = labels.get(before) == :fixation and recording.missing_in(before) > 0
  (labels[i] == :fixation or follows_drop) and not is_stray(recording, i)
}
