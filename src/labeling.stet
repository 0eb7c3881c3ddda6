// Takes a trial from its positions to a label for each sample.
import ./broken_losses { is_safe_from_strays, still_is_safe, without_broken_losses }
import ./joins { join_fixations }
import ./label_rules {
  are_blinks_clear_of_saccades, are_broken_losses_kept_out, are_safe_rests_fixations,
  are_unbridged_losses_blinks, do_blinks_hold_unbridged_losses, is_one_still_look, is_unbridged,
  speeds_of,
}
import ./labels { Label, are_fixations_valid, is_run, label_samples }
import ./losses { find_lost, list_losses }
import ./motion { classify, is_rest, is_slow }
import ./noise { Noise, is_noise_of, learn_noise }
import ./recording { Recording }
import ./settings { Settings }
import ./speeds { measure_speeds, own_speeds, speeds_at_positions }

// Returns the labels, and the noise that was learned on the way.
pub fn label_trial(recording: Recording, settings: Settings) -> (List<Label>, Noise) {
  spec trial = recording.trial
  spec losses = list_losses(recording)
  spec all_speeds = speeds_of(recording, settings)

  proved require settings.are_in_range()
  claim result.0.size == recording.size()
  claim is_noise_of(
    own_speeds(trial, all_speeds, recording.size()),
    settings.noise_factor,
    settings.min_threshold,
    result.1,
  )
  claim are_fixations_valid(trial, result.0, settings.min_fixation)
  claim every i, label in result.0 {
    if label == :fixation { trial.has_position(i) or result.0.get(i + 1) == :fixation }
  }

  claim if settings.join_time == 0 {
    every i, label in result.0 {
      if label == :fixation { is_slow(trial, all_speeds, result.1.threshold, i) }
    }
  }

  claim are_safe_rests_fixations(trial, all_speeds, result.1.threshold, settings, result.0)
  claim if is_one_still_look(trial, losses, settings) {
    every label in result.0 { label == :fixation }
  }

  claim are_broken_losses_kept_out(trial, settings.max_gap, result.0)
  claim are_unbridged_losses_blinks(trial, losses, settings, result.0)
  claim do_blinks_hold_unbridged_losses(trial, losses, settings, result.0)
  claim are_blinks_clear_of_saccades(result.0)

  is_lost = find_lost(recording, settings.max_gap, settings.min_fixation)
  speeds = measure_speeds(recording, is_lost, settings.speed_window, settings.max_gap)
  measured = speeds_at_positions(recording, speeds)
  noise = learn_noise(measured, settings.noise_factor, settings.min_threshold)
  by_speed = classify(recording, speeds, noise.threshold)
  motions = without_broken_losses(recording, by_speed, settings.min_fixation, settings.max_gap)
  unjoined = label_samples(recording, motions, settings.min_fixation)
  labels = join_fixations(recording, unjoined, settings)

  // The rest of this function only helps the prover.
  prove every i in 0..is_lost.size { is_lost[i] == is_unbridged(trial, losses, settings, i) }

  // A still eye's speeds are all 0, and the threshold is no less.
  prove if is_one_still_look(trial, losses, settings) {
    is_rest(trial, speeds, noise.threshold, 0, speeds.size)
      and is_safe_from_strays(trial, 0, speeds.size, settings.max_gap)
  } by {
    prove every i in 0..is_lost.size { not is_lost[i] }
    prove trial.missing_in(speeds.size - 1) == 0
    still_is_safe(recording, settings.max_gap)
    prove trial.has_position(speeds.size - 1)
    prove every speed in speeds_at_positions(recording, speeds) { speed == 0.0 }
    prove noise.threshold >= 0.0
  }

  prove are_safe_rests_fixations(trial, speeds, noise.threshold, settings, unjoined)

  // A blink has a sample with no speed. If none of it were lost, all of it would have been
  // measured.
  prove every first in 0..labels.size {
    every end in first + 1..=labels.size {
      if is_run(labels, :blink, first, end) {
        any i in first..end { is_lost[i] }
      }
    }
  } by {
    spec to = min(end, labels.size - 1)
    prove is_run(unjoined, :blink, first, end)
    prove any i in first..end { motions[i] == :lost }
    prove is_lost[to] or trial.has_position(to) or speeds[to] is not none
  }

  // A rest ends at a position, so a fixation that holds an empty sample goes on past it.
  prove every i, label in unjoined {
    if label == :fixation {
      is_slow(trial, speeds, noise.threshold, i)
        and (trial.has_position(i) or unjoined.get(i + 1) == :fixation)
    }
  }

  prove are_broken_losses_kept_out(trial, settings.max_gap, unjoined)
  (labels, noise)
}

// The settings that come into play after the labels have no bearing on them.
pub proof fn later_settings_keep_labels(recording: Recording, settings: Settings, other: Settings) {
  require settings.are_in_range(), other.are_in_range()
  require identical(other, Settings {
    ..settings,
    max_radius: other.max_radius,
    max_pause: other.max_pause,
    max_saccade: other.max_saccade,
  })

  claim identical(label_trial(recording, settings), label_trial(recording, other))
}
