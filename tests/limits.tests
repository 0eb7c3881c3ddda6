// Checks the figures that README.md gives for what the library misses.
import ../gaze { analyze }
import ../src/settings { Settings }
import ../src/sketch { Samples, at, recorded }

// The durations of the fixations, to the nearest ms.
fn durations(samples: Samples, settings: Settings = Settings {}) -> List<Int> {
  analyze(samples.trial(), [], settings).fixations.map(row => (row.duration + 500) / 1000)
}

test "a slow tracker loses more at each jump, and needs a longer look" {
  (period, cost, shortest) = each((33_333, 33, 4), (16_667, 17, 6), (1000, 10, 80))
  found = durations(recorded([at(300, 500.0), at(shortest, 1000.0), at(300, 500.0)], period))
  expect found.size == 3 and found[0] == (300 * period + 500) / 1000 - cost

  missed = recorded([at(300, 500.0), at(shortest - 1, 1000.0), at(300, 500.0)], period)
  expect durations(missed).size == 2
}

test "a small jump is missed, however quiet the tracker is" {
  (period, smallest) = each((33_333, 26.0), (16_667, 13.0), (1000, 8.0))
  expect durations(recorded([at(300, 960.0), at(300, 960.0 + smallest)], period)).size == 2
  expect durations(recorded([at(300, 960.0), at(300, 959.0 + smallest)], period)).size == 1
}

test "an occasional batch of times is accepted, and can cut a look that joining mends" {
  var samples = recorded([at(31, 500.0), at(29, 501.0)])
  samples.times[30] = 319_980
  samples.times[31] = 319_990
  expect durations(samples) == [320, 280]
  expect durations(samples, Settings { join_time: 100_000 }) == [600]
}
