// Learns from a trial's own speeds how fast is too fast to be noise.
import ./median { median }

// A trial's noise, and the threshold that follows from it. Speeds are in degrees per second.
pub data Noise {
  // How many speeds were measured. If none was, the median and the spread are 0.
  speed_count: Size,
  median_speed: F64,
  // The median distance from `median_speed`, scaled to compare with a standard deviation.
  spread: F64,
  // A sample that's faster than this is moving.
  threshold: F64,
}

// For normally distributed values, this turns the median deviation into the standard one.
const deviation_scale = 1.4826

// The eye rests most of the time, so medians describe the noise and ignore the jumps, which would
// inflate a mean. The floor is for recordings so clean that the spread is 0.
pub fn learn_noise(take speeds: List<F64>, factor: F64, floor: F64) -> Noise {
  speed_count = speeds.size
  if speed_count == 0 {
    return Noise { speed_count, median_speed: 0.0, spread: 0.0, threshold: floor }
  }

  median_speed = median(speeds)
  for edit speed in speeds { speed = (speed - median_speed).abs() }
  spread = deviation_scale * median(speeds)
  Noise { speed_count, median_speed, spread, threshold: max(floor, median_speed + factor * spread) }
}
