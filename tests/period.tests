// Checks that a sample period which doesn't fit the times can't hide a loss.
import ../gaze { Analysis, analyze }
import ../src/regions { Region }
import ../src/screen { Screen }
import ../src/settings { Settings }
import ../src/sketch { Samples, monitor, sketch }
import ../src/trial { Trial }
import ./helpers { analyzed, durations }

// Analyzes the samples as if the tracker's period were another.
fn with_period(samples: Samples, period: Int) -> Analysis {
  analyzed(Samples { ..samples, period })
}

test "a period that's over twice the samples' spacing is refused, so it can't hide a hole" {
  var samples = Samples { period: 1000 }
  samples.hold(500, 500.0)
  samples.end = 1_500_000
  samples.hold(500, 500.0)

  analysis = with_period(samples, 2000)
  expect durations(analysis) == [499_000, 500_000]
  expect analysis.missing_time == 999_000
  expect not analysis.is_usable and analysis.has_too_much_missing and not analysis.has_too_much_wide
  expect with_period(samples, each(1_000_000, 2001)) fails :period_does_not_fit
}

// Samples at these times, in a trial that ends just after the last.
fn at_times(times: [Int]) -> Samples {
  var samples = Samples { period: 1 }
  for time in times {
    samples.end = time
    samples.hold(1, 500.0)
  }

  samples
}

test "up to half of the intervals may be short, and the trial's end isn't one" {
  expect with_period(at_times([0, 1, 2, 1002, 2002]), 1000) succeeds
  expect with_period(at_times([0, 1, 2, 1002]), 1000) fails :period_does_not_fit
  expect with_period(at_times([0, 1]), Int.max_value()) fails :period_does_not_fit
  expect with_period(at_times([0]), Int.max_value()) succeeds
}

test "a period that's too short looks like dropped samples" {
  expect with_period(sketch("1111"), 10).missing_time == 39_960
}

test "any other reason for a refusal comes first" {
  samples = sketch("111")
  misfit = Trial { ..samples.trial(), sample_period: 10_000_000 }
  flat = Region { left: 0.0, top: 0.0, right: 0.0, bottom: 0.0 }
  expect analyze(Trial { ..misfit, end: 0 }, [], Settings {}) fails :ends_too_early
  expect analyze(
    Trial { ..misfit, screen: Screen { ..monitor, width_px: 0 } },
    [],
    Settings {},
  ) fails :bad_screen
  expect analyze(misfit, [flat], Settings {}) fails :bad_region(0)
  expect analyze(misfit, [], Settings { max_gap: -1 }) fails :bad_setting(:max_gap)
}

type Count = Int where 2 <= it <= 100
type Period = Int where 1 <= it

test "whatever period is given, no fixation bridges a long hole in steady samples" (
  before: Count,
  longer: u32,
  after: Count,
  sample_period: Period,
) {
  var samples = Samples { period: each(500, 4000, 33_333) }
  samples.hold(before, 500.0)

  // A period that's accepted may be twice the true one, and a sample may be half of that late.
  samples.end += 75_001 + 2 * samples.period + longer
  samples.hold(after, 500.0)

  analysis = with_period(samples, sample_period) catch _ {
    expect sample_period > 2 * samples.period
    return
  }

  expect analysis.missing_time > 75_000
  expect analysis.fixations.all(row => row.end_sample <= before or row.first_sample >= before)
}
