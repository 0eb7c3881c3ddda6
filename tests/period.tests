// Checks that a sample period which doesn't fit the times can't hide a loss.
import ../gaze { Analysis, analyze }
import ../src/settings { Settings }
import ../src/sketch { Samples, halves }
import ../src/trial { Trial }

fn analyzed(samples: Samples, sample_period: Int) -> Analysis {
  analyze(Trial { ..samples.trial(), sample_period }, halves, Settings {})
}

test "a period that's over twice the samples' spacing is refused, so it can't hide a hole" {
  var samples = Samples { period: 1000 }
  samples.hold(500, 500.0)
  samples.end = 1_500_000
  samples.hold(500, 500.0)

  analysis = analyzed(samples, 2000)
  expect analysis.fixations.map(row => row.duration) == [499_000, 500_000]
  expect analysis.missing_time == 999_000
  expect not analysis.is_usable and analysis.has_too_much_missing and not analysis.has_too_much_wide
  expect analyzed(samples, each(1_000_000, 2001)) fails _
}

type Count = Int where 2 <= it <= 100
type Period = Int where 1 <= it

test "whatever period is given, no fixation bridges a long hole in steady samples" (
  before: Count,
  longer: u32,
  after: Count,
  sample_period: Period,
) {
  var samples = Samples { period: each(500, 4000, 33_333) }
  samples.hold(before, 500.0)

  // A period that's accepted may be twice the true one, and a sample may be half of that late.
  samples.end += 75_001 + 2 * samples.period + longer
  samples.hold(after, 500.0)

  analysis = analyzed(samples, sample_period) catch _ {
    expect sample_period > 2 * samples.period
    return
  }

  expect analysis.missing_time > 75_000
  expect analysis.fixations.all(row => row.end_sample <= before or row.first_sample >= before)
}
