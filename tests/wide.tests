// Checks that looks which were merged into one fixation aren't passed off as good data.
import random
import ../gaze { Analysis, analyze }
import ../src/settings { Settings }
import ../src/sketch { Samples, halves }

fn analyzed(samples: Samples, settings: Settings = Settings {}) -> Analysis {
  analyze(samples.trial(), halves, settings)
}

fn Samples.drift(edit self, count: Int, from: F64, step: F64) {
  for i in 0..count { @add(from + step * F64(i), 540.0) }
}

test "short looks that merge at 30 Hz make the trial unusable" {
  var samples = Samples { period: 33_333 }
  for _ in 0..10 {
    samples.hold(3, 500.0)
    samples.hold(3, 1400.0)
  }

  analysis = analyzed(samples)
  expect analysis.fixations.map(row => (row.duration, row.center.x)) == [(1_999_980, 950.0)]
  expect analysis.looking_times.by_region == [1_999_980, 0]
  expect not analysis.is_usable
}

test "slow pursuit makes the trial unusable" {
  var samples = Samples { period: 10_000 }
  samples.drift(300, from: 400.0, step: 4.0)

  analysis = analyzed(samples)
  expect analysis.fixations.map(row => (row.duration, row.center.x)) == [(3_000_000, 998.0)]
  expect not analysis.is_usable
}

type Count = Int where 1 <= it <= 30

// The place is in steps of 7 px from the middle. The drift and the noise are in tenths of a pixel.
type Look { count: Count, place: i8, drift: i8, noise: u8 }

// The direction of a point that's halfway down the monitor.
fn degrees_at(x: F64) -> F64 { ((x - 960.0) * 528.0 / 1920.0).atan2(600.0).to_degrees() }

// Three quarters of the time is in fixations that have three quarters of their positions nearby.
test "a usable trial's looking time is mostly spent where it's said to be" (looks: List<Look>) {
  var samples = Samples { period: each(33_333, 10_000, 2000) }, rng = random.new(1)
  samples.hold(1, 960.0)
  for look in looks {
    for i in 0..look.count {
      wobble = F64(look.drift) * F64(i) + F64(look.noise) * rng.normal()
      samples.hold(1, 960.0 + 7.0 * F64(look.place) + wobble / 10.0)
    }
  }

  analysis = analyzed(samples)
  near = analysis.fixations.sum(row => {
    samples.xs[row.first_sample..row.end_sample].count(
      x => (degrees_at(x) - degrees_at(row.center.x)).abs() <= 1.0
    )
  })

  if analysis.is_usable {
    expect 16 * near * samples.period >= 9 * analysis.label_times.fixation
  }
}
