// Checks the four reasons that a trial is unusable, so that bad data isn't passed off as good.
import random
import ../gaze { Analysis }
import ../src/fixations { Fixation }
import ../src/settings { Settings }
import ../src/sketch { Samples, at, drift, halves, lost, ms, recorded, sketch, with_wobble }
import ./helpers { analyzed, doubtful, reasons }

test "a trial is unusable once more than the limit is missing" {
  expect analyzed(sketch("111..111")).is_usable
  expect not analyzed(sketch("111..11")).is_usable
  expect not analyzed(sketch("11111___")).is_usable
  expect not analyzed(sketch("....")).is_usable
  expect not analyzed(sketch("1111111."), Settings { max_missing_percent: 0 }).is_usable
}

test "short looks that merge at 30 Hz make the trial unusable" {
  var samples = Samples { period: 33_333 }
  for _ in 0..10 {
    samples.hold(3, 500.0)
    samples.hold(3, 1400.0)
  }

  analysis = analyzed(samples, regions: halves)
  expect analysis.fixations.map(row => (row.duration, row.center.x)) == [(1_999_980, 950.0)]
  expect analysis.looking_times.by_region == [1_999_980, 0]
  expect analysis.fixations[0].is_wide
  expect not analysis.is_usable and analysis.has_too_much_wide and not analysis.has_too_much_missing
}

test "slow pursuit makes the trial unusable" {
  samples = recorded(drift(300, from: 400.0, step: 4.0))
  analysis = analyzed(samples)
  expect analysis.fixations.map(row => (row.duration, row.center.x)) == [(3_000_000, 998.0)]
  expect analysis.fixations[0].is_wide
  expect not analysis.is_usable

  lenient = analyzed(samples, Settings { max_radius: 20.0 })
  expect lenient.fixations == [Fixation { ..analysis.fixations[0], is_wide: false }]
  expect lenient.is_usable
}

test "a trial is unusable once over a quarter of its fixation time is wide" {
  (count, is_usable) = each((300, true), (299, false))
  samples = recorded(drift(100, from: 760.0, step: 3.0) + [lost(10), at(count, 500.0)])
  analysis = analyzed(samples)
  expect analysis.fixations.map(row => (row.duration, row.is_wide))
    == [(1_000_000, true), (10_000 * count, false)]
  expect analysis.label_times.blink == 100_000
  expect analysis.is_usable == is_usable and analysis.has_too_much_wide != is_usable
}

type Count = Int where 1 <= it <= 30

// The place is in steps of 7 px from the middle. The drift and the noise are in tenths of a pixel.
type Look { count: Count, place: i8, drift: i8, noise: u8 }

// The direction of a point that's halfway down the monitor.
fn degrees_at(x: F64) -> F64 { ((x - 960.0) * 528.0 / 1920.0).atan2(600.0).to_degrees() }

// Three quarters of the time is in fixations that have three quarters of their positions nearby.
test "a usable trial's looking time is mostly spent where it's said to be" (looks: List<Look>) {
  var samples = Samples { period: each(33_333, 10_000, 2000) }, rng = random.new(1)
  samples.hold(1, 960.0)
  for look in looks {
    for i in 0..look.count {
      wobble = F64(look.drift) * F64(i) + F64(look.noise) * rng.normal()
      samples.hold(1, 960.0 + 7.0 * F64(look.place) + wobble / 10.0)
    }
  }

  analysis = analyzed(samples)
  near = analysis.fixations.sum(row => {
    samples.xs[row.first_sample..row.end_sample].count(
      x => (degrees_at(x) - degrees_at(row.center.x)).abs() <= 1.0
    )
  })

  if analysis.is_usable {
    expect 16 * near * samples.period >= 9 * analysis.label_times.fixation
  }
}

test "a trial is unusable once over a twentieth of it is in long saccades" {
  at_limit = analyzed(with_wobble(153, 14, 153))
  expect at_limit.long_saccade_time == 160 * ms and reasons(at_limit) == []
  expect doubtful(at_limit) == [0, 2, 3]
  expect reasons(analyzed(with_wobble(153, 14, 152))) == ["long saccades"]
}

// Looks of 300 ms at 1000 Hz. The noise is in pixels.
fn with_noise(seed: Int, over_item_3: F64, elsewhere: F64) -> Analysis {
  var samples = Samples { period: ms }, rng = random.new(seed)
  for _ in 0..4 {
    for x in [200.0, 600.0, 1000.0, 1400.0, 600.0] {
      noise = if x == 1400.0 { over_item_3 } else { elsewhere }
      for _ in 0..300 {
        samples.add(x + noise * rng.normal(), 540.0 + noise * rng.normal())
      }
    }
  }

  analyzed(samples, Settings { join_time: 100 * ms })
}

test "a trial is unusable if the tracker is much noisier over one item" {
  seed = each(0..5)
  expect reasons(with_noise(seed, over_item_3: 12.0, elsewhere: 3.0)) == ["long saccades"]
  expect with_noise(seed, over_item_3: 3.0, elsewhere: 3.0).is_usable
  expect with_noise(seed, over_item_3: 12.0, elsewhere: 12.0).is_usable
}

// Ten looks of `count` samples each, at two items in turn.
fn back_and_forth(count: Int, period: Int) -> Samples {
  recorded(List.filled_by(10, k => at(count, if k % 2 == 0 { 500.0 } else { 1000.0 })), period)
}

test "a trial whose looks are all too short is unusable" {
  analysis = analyzed(back_and_forth(5, period: 10 * ms))
  expect analysis.fixations.is_empty() and reasons(analysis) == ["long saccades", "no fixation"]
  expect analysis.long_saccade_time == 500 * ms
}

test "a trial whose times are in ms by mistake is unusable" {
  analysis = analyzed(back_and_forth(30, period: 10))
  expect analysis.fixations.is_empty() and reasons(analysis) == ["no fixation"]
}

test "a trial with no position is unusable, even if all of it may be missing" {
  samples = recorded([lost(30)])
  expect reasons(analyzed(samples, Settings { max_missing_percent: 100 })) == ["no fixation"]
  expect reasons(analyzed(samples)) == ["missing", "no fixation"]
}

test "a trial may have too much both missing and wide, but nothing is wide without a fixation" {
  both = analyzed(sketch("111222........"), Settings { min_threshold: 1e6 })
  expect not both.is_usable and both.has_too_much_missing and both.has_too_much_wide

  empty = analyzed(sketch("...."))
  expect not empty.is_usable and empty.has_too_much_missing and not empty.has_too_much_wide
  expect not analyzed(sketch("19")).has_too_much_wide
}

test "a trial may be unusable for three reasons at once" {
  settings = Settings { min_threshold: 200.0, max_saccade: 0 }
  expect reasons(analyzed(sketch("1111222299999999........"), settings))
    == ["missing", "wide", "long saccades"]
}
