// Checks that looks which were merged into one fixation aren't passed off as good data.
import random
import ../src/fixations { Fixation }
import ../src/screen { Point }
import ../src/settings { Settings }
import ../src/sketch { Samples, halves, monitor, sketch }
import ./helpers { analyzed }

fn Samples.drift(edit self, count: Int, from: F64, step: F64) {
  for i in 0..count { @add(from + step * F64(i), 540.0) }
}

test "short looks that merge at 30 Hz make the trial unusable" {
  var samples = Samples { period: 33_333 }
  for _ in 0..10 {
    samples.hold(3, 500.0)
    samples.hold(3, 1400.0)
  }

  analysis = analyzed(samples, regions: halves)
  expect analysis.fixations.map(row => (row.duration, row.center.x)) == [(1_999_980, 950.0)]
  expect analysis.looking_times.by_region == [1_999_980, 0]
  expect analysis.fixations[0].is_wide
  expect not analysis.is_usable and analysis.has_too_much_wide and not analysis.has_too_much_missing
}

test "slow pursuit makes the trial unusable" {
  var samples = Samples { period: 10_000 }
  samples.drift(300, from: 400.0, step: 4.0)

  analysis = analyzed(samples)
  expect analysis.fixations.map(row => (row.duration, row.center.x)) == [(3_000_000, 998.0)]
  expect analysis.fixations[0].is_wide
  expect not analysis.is_usable

  lenient = analyzed(samples, Settings { max_radius: 20.0 })
  expect lenient.fixations == [Fixation { ..analysis.fixations[0], is_wide: false }]
  expect lenient.is_usable
}

// The two places are about 1.6 degrees apart.
test "a fixation is wide once over a quarter of its positions are far from its center" {
  (near, far, is_wide) = each((30, 10, false), (29, 11, true))
  var samples = Samples { period: 10_000 }
  samples.hold(near, 960.0)
  samples.hold(far, 1020.0)

  rows = analyzed(samples, Settings { min_threshold: 200.0 }).fixations
  expect rows.map(row => (row.duration, row.center.x, row.is_wide)) == [(400_000, 960.0, is_wide)]
}

test "a trial is unusable once over a quarter of its fixation time is wide" {
  (count, is_usable) = each((300, true), (299, false))
  var samples = Samples { period: 10_000 }
  samples.drift(100, from: 760.0, step: 3.0)
  samples.hold(10, F64.nan())
  samples.hold(count, 500.0)

  analysis = analyzed(samples)
  expect analysis.fixations.map(row => (row.duration, row.is_wide))
    == [(1_000_000, true), (10_000 * count, false)]
  expect analysis.label_times.blink == 100_000
  expect analysis.is_usable == is_usable and analysis.has_too_much_wide != is_usable
}

test "a trial may be unusable for both reasons, but has nothing wide if it has no fixation" {
  both = analyzed(sketch("111222........"), Settings { min_threshold: 1e6 })
  expect not both.is_usable and both.has_too_much_missing and both.has_too_much_wide

  empty = analyzed(sketch("...."))
  expect not empty.is_usable and empty.has_too_much_missing and not empty.has_too_much_wide
  expect not analyzed(sketch("19")).has_too_much_wide
}

// Whether each fixation of a sketch is wide, under a threshold that nothing passes.
fn widths(line: Str, max_radius: F64 = 1.0) -> List<Bool> {
  analyzed(sketch(line), Settings { min_threshold: 1e6, max_radius }).fixations
    .map(row => row.is_wide)
}

test "a stray position counts toward a fixation's width, and an empty sample doesn't" {
  expect widths("1191191") == [true]
  expect widths("111...1122") == [true]
  expect widths("111...11122") == [false]
}

test "a position that's exactly `max_radius` from the center isn't far" {
  limit = monitor.degrees_between(Point { x: 100.0, y: 540.0 }, Point { x: 200.0, y: 540.0 })
  expect widths("111122", max_radius: limit) == [false]
  expect widths("111122", max_radius: limit - 1e-9) == [true]
  expect widths("111111", max_radius: 0.0) == [false]
}

type Count = Int where 1 <= it <= 30

// The place is in steps of 7 px from the middle. The drift and the noise are in tenths of a pixel.
type Look { count: Count, place: i8, drift: i8, noise: u8 }

// The direction of a point that's halfway down the monitor.
fn degrees_at(x: F64) -> F64 { ((x - 960.0) * 528.0 / 1920.0).atan2(600.0).to_degrees() }

// Three quarters of the time is in fixations that have three quarters of their positions nearby.
test "a usable trial's looking time is mostly spent where it's said to be" (looks: List<Look>) {
  var samples = Samples { period: each(33_333, 10_000, 2000) }, rng = random.new(1)
  samples.hold(1, 960.0)
  for look in looks {
    for i in 0..look.count {
      wobble = F64(look.drift) * F64(i) + F64(look.noise) * rng.normal()
      samples.hold(1, 960.0 + 7.0 * F64(look.place) + wobble / 10.0)
    }
  }

  analysis = analyzed(samples)
  near = analysis.fixations.sum(row => {
    samples.xs[row.first_sample..row.end_sample].count(
      x => (degrees_at(x) - degrees_at(row.center.x)).abs() <= 1.0
    )
  })

  if analysis.is_usable {
    expect 16 * near * samples.period >= 9 * analysis.label_times.fixation
  }
}
