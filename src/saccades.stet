// Finds the saccades that last too long to be one jump, and so may be looks that noise hid.
import ./labels { Label, is_run }
import ./recording { Recording }
import ./runs { run_end }
import ./trial { Trial }

pub data LongSaccades {
  // Their total, in microseconds.
  time: Int,
  // Where the first one begins.
  first_sample: Size?,
}

// Whether sample `i` is in a whole run of saccade labels that lasts longer than `max_saccade`.
spec fn is_in_long_saccade(trial: Trial, labels: [Label], max_saccade: Int, i: Int) -> Bool {
  opaque
  any first in 0..=i {
    any end in i + 1..=labels.size {
      is_run(labels, :saccade, first, end)
        and trial.time_at(end) - trial.time_at(first) > max_saccade
    }
  }
}

// The time in long saccades, among the first `count` samples.
pub spec fn long_saccade_time(trial: Trial, labels: [Label], max_saccade: Int, count: Int) -> Int {
  range_list(0, count).sum(i => if is_in_long_saccade(trial, labels, max_saccade, i) {
    trial.time_at(i + 1) - trial.time_at(i)
  } else {
    0
  })
}

// The first sample that's in a long saccade, among the first `count`.
pub spec fn first_long_saccade(
  trial: Trial,
  labels: [Label],
  max_saccade: Int,
  count: Int,
) -> Int? {
  range_list(0, count).find_where(i => is_in_long_saccade(trial, labels, max_saccade, i))
}

pub fn find_long_saccades(recording: Recording, labels: [Label], max_saccade: Int) -> LongSaccades {
  spec trial = recording.trial

  require labels.size == recording.size()
  claim result.time == long_saccade_time(trial, labels, max_saccade, labels.size)
  claim result.first_sample == first_long_saccade(trial, labels, max_saccade, labels.size)

  var found = LongSaccades { time: 0, first_sample: none }, first = 0
  while first < labels.size {
    // Each pass takes a whole run of one label.
    invariant first == 0 or first == labels.size or labels[first - 1] != labels[first]
    invariant 0 <= found.time <= trial.time_at(first) - trial.time_at(0)
    invariant found.time == long_saccade_time(trial, labels, max_saccade, first)
    invariant found.first_sample == first_long_saccade(trial, labels, max_saccade, first)

    end = run_end(labels, first)
    duration = recording.duration(first, end)
    is_long = labels[first] == :saccade and duration > max_saccade
    prove is_run(labels, labels[first], first, end)
    prove every i in first..end { is_in_long_saccade(trial, labels, max_saccade, i) == is_long }
    proof long_time_of_run(trial, labels, max_saccade, first, end, is_long)
    if is_long {
      found.time += duration
      if found.first_sample is none { found.first_sample = first }
    }

    first = end
  }

  found
}

// A run adds either all of its time to the long saccades', or none.
proof fn long_time_of_run(
  trial: Trial,
  labels: [Label],
  max_saccade: Int,
  first: Int,
  end: Int,
  is_long: Bool,
) {
  require 0 <= first <= end
  require every i in first..end { is_in_long_saccade(trial, labels, max_saccade, i) == is_long }
  claim long_saccade_time(trial, labels, max_saccade, end)
      - long_saccade_time(trial, labels, max_saccade, first)
    == if is_long { trial.time_at(end) - trial.time_at(first) } else { 0 }

  if first < end {
    long_time_of_run(trial, labels, max_saccade, first, end - 1, is_long)
  }
}
