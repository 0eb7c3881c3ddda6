// Checks that bad input is refused, with which reason, and which fault is named first.
import ../gaze { Analysis, analyze, explain }
import ../src/regions { Region }
import ../src/screen { Screen }
import ../src/settings { Settings }
import ../src/sketch { Samples, columns, looks, monitor, ms, recorded, sketch }
import ../src/trial { Trial }
import ./helpers { analyzed, durations }

test "a malformed trial is refused with its reason" {
  samples = sketch("111")
  good = samples.trial()
  expect analyzed(sketch("")) fails :no_samples
  expect analyze(Trial { ..good, xs: good.xs[1..] }, [], Settings {}) fails :sizes_differ
  expect analyze(Trial { ..good, ys: good.ys[1..] }, [], Settings {}) fails :sizes_differ
  expect analyze(Trial { ..good, times: [0, 5, 5] }, [], Settings {}) fails :time_not_increasing(2)
  expect analyze(Trial { ..good, times: [5, 0, 9] }, [], Settings {}) fails :time_not_increasing(1)
  expect analyze(Trial { ..good, end: 20_000 }, [], Settings {}) fails :ends_too_early
  expect analyze(Trial { ..good, times: [Int.min_value(), 0, 1] }, [], Settings {}) fails :too_long
  expect analyze(Trial { ..good, sample_period: 0 }, [], Settings {}) fails :bad_sample_period

  in_meters = Trial { ..good, screen: Screen { ..monitor, distance_mm: 0.6 } }
  expect analyze(in_meters, [], Settings {}) fails :bad_screen
}

fn with_settings(settings: Settings) -> Analysis { analyzed(sketch("1"), settings) }

test "a setting that's out of range is named" {
  expect with_settings(Settings { min_fixation: -1 }) fails :bad_setting(:min_fixation)
  expect with_settings(Settings { max_gap: -1 }) fails :bad_setting(:max_gap)
  expect with_settings(Settings { max_saccade: each(-1, -ms) }) fails :bad_setting(:max_saccade)
  expect with_settings(Settings { speed_window: -1 }) fails :bad_setting(:speed_window)

  percent = Settings { max_missing_percent: each(-1, 101) }
  expect with_settings(percent) fails :bad_setting(:max_missing_percent)

  bad = each(-1.0, F64.nan(), F64.infinity())
  expect with_settings(Settings { noise_factor: bad }) fails :bad_setting(:noise_factor)
  expect with_settings(Settings { min_threshold: bad }) fails :bad_setting(:min_threshold)
  expect with_settings(Settings { max_radius: bad }) fails :bad_setting(:max_radius)
}

test "a bad setting for joining is named, even if nothing would be joined" {
  expect with_settings(Settings { join_time: each(-1, -ms) }) fails :bad_setting(:join_time)

  settings = Settings {
    join_time: each(0, 100 * ms),
    join_distance: each(-0.1, F64.infinity(), F64.nan()),
  }

  expect with_settings(settings) fails :bad_setting(:join_distance)
}

const five_looks = recorded(looks([200.0, 600.0, 1000.0, 200.0, 1000.0]))

test "a negative `max_pause` is refused" {
  (negative, items) = (Settings { max_pause: each(-1, -ms) }, [0, 0, 1, 2])
  expect analyzed(five_looks, negative, columns, items) fails :bad_setting(:max_pause)
  expect analyzed(five_looks, Settings { max_pause: 0 }, columns, items).visits.size == 5
}

test "a bad list of items is refused" {
  expect analyzed(five_looks, items: [0, 0, 1]) fails :items_wrong_size
  expect analyzed(five_looks, items: [0, -1, 1, 2]) fails :item_negative(1)
  expect analyzed(five_looks, items: [0, 0, 1, 3]) fails :item_skipped(2)
}

// Analyzes the samples as if the tracker's period were another.
fn with_period(samples: Samples, period: Int) -> Analysis {
  analyzed(Samples { ..samples, period })
}

test "a period that's over twice the samples' spacing is refused, so it can't hide a hole" {
  var samples = Samples { period: 1000 }
  samples.hold(500, 500.0)
  samples.end = 1_500_000
  samples.hold(500, 500.0)

  analysis = with_period(samples, 2000)
  expect durations(analysis) == [499_000, 500_000]
  expect analysis.missing_time == 999_000
  expect not analysis.is_usable and analysis.has_too_much_missing and not analysis.has_too_much_wide
  expect with_period(samples, each(1_000_000, 2001)) fails :period_does_not_fit
}

// Samples at these times, in a trial that ends just after the last.
fn at_times(times: [Int]) -> Samples {
  var samples = Samples { period: 1 }
  for time in times {
    samples.end = time
    samples.hold(1, 500.0)
  }

  samples
}

test "up to half of the intervals may be short, and the trial's end isn't one" {
  expect with_period(at_times([0, 1, 2, 1002, 2002]), 1000) succeeds
  expect with_period(at_times([0, 1, 2, 1002]), 1000) fails :period_does_not_fit
  expect with_period(at_times([0, 1]), Int.max_value()) fails :period_does_not_fit
  expect with_period(at_times([0]), Int.max_value()) succeeds
}

test "a period that's too short looks like dropped samples" {
  expect with_period(sketch("1111"), 10).missing_time == 39_960
}

type Count = Int where 2 <= it <= 100
type Period = Int where 1 <= it

test "whatever period is given, no fixation bridges a long hole in steady samples" (
  before: Count,
  longer: u32,
  after: Count,
  sample_period: Period,
) {
  var samples = Samples { period: each(500, 4000, 33_333) }
  samples.hold(before, 500.0)

  // A period that's accepted may be twice the true one, and a sample may be half of that late.
  samples.end += 75_001 + 2 * samples.period + longer
  samples.hold(after, 500.0)

  analysis = with_period(samples, sample_period) catch _ {
    expect sample_period > 2 * samples.period
    return
  }

  expect analysis.missing_time > 75_000
  expect analysis.fixations.all(row => row.end_sample <= before or row.first_sample >= before)
}

test "a fault in the trial, a region or a setting is named before a period that doesn't fit" {
  samples = sketch("111")
  misfit = Trial { ..samples.trial(), sample_period: 10_000_000 }
  flat = Region { left: 0.0, top: 0.0, right: 0.0, bottom: 0.0 }
  expect analyze(Trial { ..misfit, end: 0 }, [], Settings {}) fails :ends_too_early
  expect analyze(
    Trial { ..misfit, screen: Screen { ..monitor, width_px: 0 } },
    [],
    Settings {},
  ) fails :bad_screen
  expect analyze(misfit, [flat], Settings {}) fails :bad_region(0)
  expect analyze(misfit, [], Settings { max_gap: -1 }) fails :bad_setting(:max_gap)
}

test "any other fault is named before `max_pause` and the items" {
  (settings, items) = (Settings { max_pause: -1 }, [0, 0, 1])
  slow = Samples { ..five_looks, period: 1000 * ms }
  flat = Region { ..columns[0], bottom: 0.0 }
  bad_radius = Settings { ..settings, max_radius: -1.0 }
  expect analyzed(slow, settings, columns, items) fails :period_does_not_fit
  expect analyzed(five_looks, settings, [flat], items) fails :bad_region(0)
  expect analyzed(five_looks, bad_radius, columns, items) fails :bad_setting(:max_radius)
  expect analyzed(five_looks, settings, columns, items) fails :bad_setting(:max_pause)
}

test "six faults are named in a fixed order, as each is mended" {
  var settings = Settings { min_fixation: -1, max_saccade: -1, max_pause: -1 }
  var regions = [columns[0], Region { ..columns[1], bottom: 0.0 }]
  var samples = Samples { ..sketch("555"), times: [0, 10 * ms, 10 * ms] }
  expect analyzed(samples, settings, regions, [0]) fails :bad_setting(:min_fixation)
  settings.min_fixation = 0
  expect analyzed(samples, settings, regions, [0]) fails :bad_setting(:max_saccade)
  settings.max_saccade = 0
  expect analyzed(samples, settings, regions, [0]) fails :bad_region(1)
  regions[1] = columns[1]
  expect analyzed(samples, settings, regions, [0]) fails :time_not_increasing(2)
  samples.times[2] = 20 * ms
  expect analyzed(samples, settings, regions, [0]) fails :bad_setting(:max_pause)
  settings.max_pause = 0
  expect analyzed(samples, settings, regions, [0]) fails :items_wrong_size
  expect analyzed(samples, settings, regions, [0, 0]) succeeds
}

expect explain(:time_not_increasing(7)) == "sample 7 isn't later than the one before it"
expect explain(:bad_setting(:max_radius)) == "the setting max_radius is out of range"
expect explain(:bad_setting(:max_pause)) == "the setting max_pause is out of range"
expect explain(:bad_setting(:join_time)) == "the setting join_time is out of range"
expect explain(:bad_setting(:join_distance)) == "the setting join_distance is out of range"
expect explain(:bad_setting(:max_saccade)) == "the setting max_saccade is out of range"
expect explain(:item_negative(3)) == "the list of items has a negative number for region 3"
