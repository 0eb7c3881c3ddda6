// Learns from a trial's own speeds how fast is too fast to be noise.
import ./median { are_finite, is_median, median }

// A trial's noise, and the threshold that follows from it. Speeds are in degrees per second.
pub data Noise {
  // How many speeds were measured. If none was, the median and the spread are 0.
  speed_count: Size,
  median_speed: F64,
  // The median distance from `median_speed`, scaled to compare with a standard deviation.
  spread: F64,
  // A sample that's faster than this is moving.
  threshold: F64,
}

// For normally distributed values, this turns the median deviation into the standard one.
const deviation_scale = 1.4826

// Whether `noise` describes these speeds, and its threshold follows from it.
pub spec fn is_noise_of(speeds: [F64], factor: F64, floor: F64, noise: Noise) -> Bool {
  if speeds.is_empty() {
    return identical(noise, Noise {
      speed_count: 0,
      median_speed: 0.0,
      spread: 0.0,
      threshold: floor,
    })
  }

  deviations = speeds.map(speed => (speed - noise.median_speed).abs())
  noise.speed_count == speeds.size
    and (not are_finite(speeds) or is_median(speeds, noise.median_speed))
    and (not are_finite(deviations) or any typical: F64 {
      is_median(deviations, typical) and identical(noise.spread, 1.4826 * typical)
    })
    and identical(noise.threshold, max(floor, noise.median_speed + factor * noise.spread))
}

// The eye rests most of the time, so medians describe the noise and ignore the jumps, which would
// inflate a mean. The floor is for recordings so clean that the spread is 0.
pub fn learn_noise(take speeds: List<F64>, factor: F64, floor: F64) -> Noise {
  claim is_noise_of(old speeds, factor, floor, result)
  claim if (every speed in old speeds { speed == 0.0 }) and factor.is_finite() and floor >= 0.0 {
    result.threshold == floor
  }

  speed_count = speeds.size
  if speed_count == 0 {
    return Noise { speed_count, median_speed: 0.0, spread: 0.0, threshold: floor }
  }

  median_speed = median(speeds)
  for edit speed in speeds { speed = (speed - median_speed).abs() }
  prove identical(speeds, (old speeds).map(speed => (speed - median_speed).abs()))
  prove if every speed in old speeds { speed == 0.0 } {
    every speed in speeds { speed == 0.0 }
  }

  spread = deviation_scale * median(speeds)
  Noise { speed_count, median_speed, spread, threshold: max(floor, median_speed + factor * spread) }
}
