import ./losses { find_lost }
import ./sketch { Samples, sketch }

// Gives whole degrees per second, or - for none, with gaps of up to 30 ms bridged.
fn shown(samples: Samples, window: Int) -> Text {
  recording = samples.recording()
  speeds = measure_speeds(recording, find_lost(recording, 30_000, 60_000), window, 30_000)
  speeds.map(speed => speed.map(known => known.to_fixed(0)) else "-").join(" ")
}

fn speeds_of(line: Str, window: Int = 0) -> Text { shown(sketch(line), window) }

// From x = 800 to x = 900 is 2.62 degrees.
test "a step shows in each window that holds it" {
  expect speeds_of("888999") == "0 0 131 131 0 0"
  expect speeds_of("8888899999", window: 40_000) == "0 0 0 65 65 65 65 0 0 0"
}

test "a steady sweep has the same speed at its ends and at any sample rate" {
  var samples = Samples { period: each(1000, 2000, 4000) }
  while samples.end < 40_000 {
    samples.add(960.0 + F64(samples.end) / 1000.0, 540.0)  // 275 mm/s, from 600 mm away
  }

  expect shown(samples, 10_000).words().all(speed => speed == "26")
}

test "one far position isn't movement" { expect speeds_of("8889888") == "0 0 0 0 0 0 0" }

test "a jump inside a short loss is as fast as one in plain view" {
  expect speeds_of("888...999") == "0 0 131 131 131 131 131 0 0"
  expect speeds_of("888___999") == "0 0 131 131 0 0"
}

test "nothing is measured across a long loss" {
  expect speeds_of("888....999") == "0 0 0 - - - - 0 0 0"
  expect speeds_of("888____999") == "0 0 - 0 0 0"
}

test "a speed takes two positions, however wide the window" {
  expect speeds_of(".8.") == "- - -"
  expect speeds_of("89", window: Int.max_value()) == "262 262"
}
