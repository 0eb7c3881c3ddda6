// Checks that tracking which flickers on and off isn't counted as looking.
import ../gaze { Analysis, analyze }
import ../src/settings { Settings }
import ../src/sketch { Samples, halves }

fn analyzed(samples: Samples) -> Analysis { analyze(samples.trial(), halves, Settings {}) }

fn durations(analysis: Analysis) -> List<Int> { analysis.fixations.map(row => row.duration) }

test "one position every 75 ms is a blink" {
  var samples = Samples { period: 1000 }
  samples.hold(6000, 500.0)
  for _ in 0..20 {
    samples.hold(74, F64.nan())
    samples.hold(1, 500.0)
  }

  samples.hold(2999, 500.0)

  analysis = analyzed(samples)
  expect durations(analysis) == [6_000_000, 3_000_000] and analysis.label_times.blink == 1_499_000
  expect analysis.missing_time == 1_480_000 and analysis.is_usable
}

test "two losses are joined only if the time between them is shorter than they are" {
  (between, fixations, blink): (Int, List<Int>, Int) =
    each((3, [200_000, 200_000], 110_000), (4, [520_000], 0))
  var samples = Samples { period: 10_000 }
  samples.hold(20, 500.0)
  samples.hold(4, F64.nan())
  samples.hold(between, 500.0)
  samples.hold(4, F64.nan())
  samples.hold(20, 500.0)

  analysis = analyzed(samples)
  expect durations(analysis) == fixations and analysis.label_times.blink == blink
  expect analysis.missing_time == 80_000
}
