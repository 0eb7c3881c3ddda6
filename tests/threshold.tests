// Checks that the threshold follows each trial's own noise.
import random
import ../gaze { analyze }
import ../src/noise { Noise }
import ../src/screen { Point }
import ../src/settings { Settings }
import ../src/sketch { Samples, sketch }
import ./helpers { analyzed }
import ./reader { Reader, menu, pixels_per_degree, read_menu }

test "the noise is learned from the samples that have a position" {
  noise = analyzed(sketch("111..111........1")).noise
  expect noise == Noise { speed_count: 6, median_speed: 0.0, spread: 0.0, threshold: 10.0 }
}

test "a jump of ten times the noise separates two fixations" {
  var reader = Reader {
    rng: random.new(each(0..5)),
    noise: each(0.1, 0.4),
    samples: Samples { period: each(16_667, 4000, 2000, 1000) },
  }

  from = Point { x: 960.0, y: 540.0 }
  to = Point { ..from, y: from.y + 10.0 * reader.noise * pixels_per_degree }
  reader.glide(from, from, 300_000)
  reader.jump(from, to)
  reader.glide(to, to, 300_000)
  expect analyze(reader.samples.trial(), [], Settings {}).fixations.size == 2
}

fn threshold_for(noise: F64) -> F64 {
  analyze(read_menu(1, 2000, noise).samples.trial(), menu, Settings {}).noise.threshold
}

test "the threshold grows in step with the noise" {
  expect (threshold_for(0.1) / threshold_for(0.05)).is_near(2.0, 0.1)
}

test "a noisy trial falls apart under a quiet trial's threshold" {
  fixed = Settings { noise_factor: 0.0, min_threshold: threshold_for(0.02) }
  noisy = read_menu(1, 2000, 0.3).samples
  expect analyze(noisy.trial(), menu, Settings {}).fixations.size == 20

  analysis = analyze(noisy.trial(), menu, fixed)
  expect analysis.label_times.fixation < analysis.length / 10
}
