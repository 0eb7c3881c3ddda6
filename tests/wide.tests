// Checks that looks which were merged into one fixation aren't passed off as good data.
import ../gaze { Analysis, analyze }
import ../src/settings { Settings }
import ../src/sketch { Samples, halves }

fn analyzed(samples: Samples, settings: Settings = Settings {}) -> Analysis {
  analyze(samples.trial(), halves, settings)
}

fn Samples.drift(edit self, count: Int, from: F64, step: F64) {
  for i in 0..count { @add(from + step * F64(i), 540.0) }
}

test "short looks that merge at 30 Hz make the trial unusable" {
  var samples = Samples { period: 33_333 }
  for _ in 0..10 {
    samples.hold(3, 500.0)
    samples.hold(3, 1400.0)
  }

  analysis = analyzed(samples)
  expect analysis.fixations.map(row => (row.duration, row.center.x)) == [(1_999_980, 950.0)]
  expect analysis.looking_times.by_region == [1_999_980, 0]
  expect not analysis.is_usable
}

test "slow pursuit makes the trial unusable" {
  var samples = Samples { period: 10_000 }
  samples.drift(300, from: 400.0, step: 4.0)

  analysis = analyzed(samples)
  expect analysis.fixations.map(row => (row.duration, row.center.x)) == [(3_000_000, 998.0)]
  expect not analysis.is_usable
}
