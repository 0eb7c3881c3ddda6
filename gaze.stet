// Finds fixations in an eye tracker's samples.

// A panic would abort the experiment program.
must not panic

import ./src/labels { Label, LabelTimes, label_samples, time_labeled, total_by_label }
import ./src/losses { find_lost }
import ./src/motion { classify }
import ./src/noise { Noise, learn_noise }
import ./src/problem { Problem }
import ./src/recording { Recording }
import ./src/settings { Settings }
import ./src/speeds { measure_speeds, speeds_at_positions }
import ./src/trial { Trial }

// What was found in one trial. Times are in microseconds.
pub data Analysis {
  // False if too much of the trial is missing. The rest is still filled in, for inspection.
  is_usable: Bool,
  length: Int,
  // The time that has no position, whether the tracker sent empty samples or none.
  missing_time: Int,
  noise: Noise,
  // One for each sample.
  labels: List<Label>,
  label_times: LabelTimes,
}

export fn default_settings() -> Settings { Settings {} }

// Analyzes one trial. The arrays are only read, and aren't kept after the call.
export fn analyze(trial: Trial, settings: Settings) -> Analysis fails Problem {
  // Only bad input is refused.
  claim succeeds == (trial.is_well_formed() and settings.are_in_range())

  // Every sample gets one label, and the labeled durations add up to the trial's length.
  claim if succeeds { result.labels.size == trial.times.size }
  claim if succeeds {
    (times, count) = (result.label_times, trial.times.size)
    times.fixation == time_labeled(trial, result.labels, :fixation, count)
      and times.saccade == time_labeled(trial, result.labels, :saccade, count)
      and times.blink == time_labeled(trial, result.labels, :blink, count)
      and times.fixation + times.saccade + times.blink == trial.end - trial.times[0]
  }

  // A trial is unusable exactly when too much of it is missing.
  claim if succeeds {
    result.length == trial.end - trial.times[0]
      and result.missing_time == trial.missing_before(trial.times.size)
      and result.is_usable
        == (100 * result.missing_time <= settings.max_missing_percent * result.length)
  }

  settings.check()
  recording = Recording.new(trial)
  is_lost = find_lost(recording, settings.max_gap)
  speeds = measure_speeds(recording, is_lost, settings.speed_window)
  noise = learn_noise(
    speeds_at_positions(recording, speeds),
    settings.noise_factor,
    settings.min_threshold,
  )

  motions = classify(recording, speeds, noise.threshold)
  labels = label_samples(recording, motions, settings.min_fixation)
  label_times = total_by_label(recording, labels)

  length = recording.duration(0, recording.size())
  missing_time = recording.missing_time()
  Analysis {
    is_usable: 100 * i128(missing_time) <= i128(settings.max_missing_percent) * i128(length),
    length,
    missing_time,
    noise,
    labels,
    label_times,
  }
}

// Says what was wrong, in English.
export fn explain(problem: Problem) -> Text { "{problem}" }
