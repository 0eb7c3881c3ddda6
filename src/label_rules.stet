// The rules on labels that both `label_trial` and the whole analysis claim. None of this is
// called outside a claim.
import ./broken_losses { is_broken_loss, is_safe_from_strays, missing_in_one_loss }
import ./labels { Label, is_run }
import ./losses { Loss, find_lost, is_in_long_chain }
import ./motion { is_rest }
import ./recording { Recording }
import ./settings { Settings }
import ./speeds { measure_speeds }
import ./trial { Trial }

// The speeds that the analysis measures, which it doesn't return, for its claims to refer to.
pub fn speeds_of(recording: Recording, settings: Settings) -> List<F64?> {
  require settings.max_gap >= 0, settings.speed_window >= 0

  measure_speeds(
    recording,
    find_lost(recording, settings.max_gap, settings.min_fixation),
    settings.speed_window,
    settings.max_gap,
  )
}

// Whether each rest that lasts the minimum is labeled a fixation, unless strays could spoil it.
pub spec fn are_safe_rests_fixations(
  trial: Trial,
  speeds: [F64?],
  threshold: F64,
  settings: Settings,
  labels: [Label],
) -> Bool {
  every end in 0..=labels.size {
    every first in 0..end {
      if is_rest(trial, speeds, threshold, first, end)
          and trial.time_at(end) - trial.time_at(first) >= settings.min_fixation
          and is_safe_from_strays(trial, first, end, settings.max_gap) {
        every i in first..end { labels[i] == :fixation }
      }
    }
  }
}

// Whether the eye holds one point for at least two samples and `min_fixation`, with only losses
// that may be bridged.
pub spec fn is_one_still_look(trial: Trial, losses: [Loss], settings: Settings) -> Bool {
  trial.is_still()
    and trial.times.size > 1
    and trial.end - trial.times[0] >= settings.min_fixation
    and every i in 0..trial.times.size { not is_unbridged(trial, losses, settings, i) }
}

// Whether sample `i` is in a loss, or a chain of them, that no fixation may bridge.
pub spec fn is_unbridged(trial: Trial, losses: [Loss], settings: Settings, i: Int) -> Bool {
  opaque
  trial.is_lost(i, settings.max_gap)
    or is_in_long_chain(losses, i, settings.max_gap, settings.min_fixation)
}

pub spec fn are_unbridged_losses_blinks(
  trial: Trial,
  losses: [Loss],
  settings: Settings,
  labels: [Label],
) -> Bool {
  every i, label in labels {
    if is_unbridged(trial, losses, settings, i) { label == :blink }
  }
}

pub spec fn do_blinks_hold_unbridged_losses(
  trial: Trial,
  losses: [Loss],
  settings: Settings,
  labels: [Label],
) -> Bool {
  every first in 0..labels.size {
    every end in first + 1..=labels.size {
      if is_run(labels, :blink, first, end) {
        any i in first..end { is_unbridged(trial, losses, settings, i) }
      }
    }
  }
}

pub spec fn are_blinks_clear_of_saccades(labels: [Label]) -> Bool {
  every i, label in labels {
    if label == :blink {
      labels.get(i - 1) != :saccade and labels.get(i + 1) != :saccade
    }
  }
}

// Whether no fixation has any part of a long loss that only strays break up.
pub spec fn are_broken_losses_kept_out(trial: Trial, max_gap: Int, labels: [Label]) -> Bool {
  every end in 0..=labels.size {
    every first in 0..end {
      if is_broken_loss(trial, :anywhere, first, end, max_gap) {
        every i in first..end { labels[i] != :fixation }
      }
    }
  }
}

// A plain long loss is a broken loss with nothing to break it up, so it's kept out too.
pub proof fn plain_losses_are_kept_out(recording: Recording, max_gap: Int, labels: [Label]) {
  spec trial = recording.trial

  require max_gap >= 0, labels.size == recording.size()
  require are_broken_losses_kept_out(trial, max_gap, labels)

  claim every last in 0..labels.size {
    every first in 0..=last {
      if trial.is_long_loss(first, last, max_gap) { labels[last] != :fixation }
    }
  } by {
    spec start = if trial.missing_in(first) > 0 { first } else { first + 1 }
    missing_in_one_loss(trial, start, last + 1)
    prove is_broken_loss(trial, :anywhere, start, last + 1, max_gap)
  }
}
