// Checks the figures that README.md gives for what the library misses.
import ../gaze { analyze }
import ../src/settings { Settings }
import ../src/sketch { Samples }

// The durations of the fixations, to the nearest ms.
fn durations(samples: Samples, settings: Settings = Settings {}) -> List<Int> {
  analyze(samples.trial(), [], settings).fixations.map(row => (row.duration + 500) / 1000)
}

// Each run is a count and an x.
fn recorded(period: Int, runs: [(Int, F64)]) -> Samples {
  var samples = Samples { period }
  for (count, x) in runs { samples.hold(count, x) }
  samples
}

test "a slow tracker loses more at each jump, and needs a longer look" {
  (period, cost, shortest) = each((33_333, 33, 4), (16_667, 17, 6), (1000, 10, 80))
  found = durations(recorded(period, [(300, 500.0), (shortest, 1000.0), (300, 500.0)]))
  expect found.size == 3 and found[0] == (300 * period + 500) / 1000 - cost

  missed = recorded(period, [(300, 500.0), (shortest - 1, 1000.0), (300, 500.0)])
  expect durations(missed).size == 2
}

test "a small jump is missed, however quiet the tracker is" {
  (period, smallest) = each((33_333, 26.0), (16_667, 13.0), (1000, 8.0))
  expect durations(recorded(period, [(300, 960.0), (300, 960.0 + smallest)])).size == 2
  expect durations(recorded(period, [(300, 960.0), (300, 959.0 + smallest)])).size == 1
}

test "an occasional batch of times is accepted, and can cut a look that joining mends" {
  var samples = recorded(10_000, [(31, 500.0), (29, 501.0)])
  samples.times[30] = 319_980
  samples.times[31] = 319_990
  expect durations(samples) == [320, 280]
  expect durations(samples, Settings { join_time: 100_000 }) == [600]
}
