// Checks that a trial which lost its looks isn't passed off as good data.
import random
import ../gaze { Analysis, analyze }
import ../src/settings { Settings }
import ../src/sketch { Samples, columns }

const ms = 1000

fn analyzed(samples: Samples, settings: Settings = Settings {}) -> Analysis {
  analyze(samples.trial(), columns, settings)
}

// Why a trial is unusable. It has to be usable if there's no reason.
fn reasons(analysis: Analysis) -> List<Text> {
  var given = List<Text>()
  if analysis.has_too_much_missing { given.push("missing") }
  if analysis.has_too_much_wide { given.push("wide") }
  if analysis.has_no_fixation { given.push("no fixation") }
  expect analysis.is_usable == given.is_empty()
  given
}

// Ten looks of `count` samples each, at two items in turn.
fn back_and_forth(count: Int, period: Int) -> Samples {
  var samples = Samples { period }
  for _ in 0..5 {
    samples.hold(count, 500.0)
    samples.hold(count, 1000.0)
  }

  samples
}

test "a trial whose looks are all too short is unusable" {
  analysis = analyzed(back_and_forth(5, period: 10 * ms))
  expect analysis.fixations.is_empty() and reasons(analysis) == ["no fixation"]
}

test "a trial whose times are in ms by mistake is unusable" {
  analysis = analyzed(back_and_forth(30, period: 10))
  expect analysis.fixations.is_empty() and reasons(analysis) == ["no fixation"]
}

test "a trial with no position is unusable, even if all of it may be missing" {
  var samples = Samples { period: 10 * ms }
  samples.hold(30, F64.nan())
  expect reasons(analyzed(samples, Settings { max_missing_percent: 100 })) == ["no fixation"]
  expect reasons(analyzed(samples)) == ["missing", "no fixation"]
}

// Looks of 300 ms at 1000 Hz. The noise is in pixels.
fn with_noise(seed: Int, over_item_3: F64, elsewhere: F64) -> Analysis {
  var samples = Samples { period: ms }, rng = random.new(seed)
  for _ in 0..4 {
    for x in [200.0, 600.0, 1000.0, 1400.0, 600.0] {
      noise = if x == 1400.0 { over_item_3 } else { elsewhere }
      for _ in 0..300 {
        samples.add(x + noise * rng.normal(), 540.0 + noise * rng.normal())
      }
    }
  }

  analyzed(samples, Settings { join_time: 100 * ms })
}

test "a trial is unusable if the tracker is much noisier over one item" {
  seed = each(0..5)
  expect not with_noise(seed, over_item_3: 12.0, elsewhere: 3.0).is_usable
  expect with_noise(seed, over_item_3: 3.0, elsewhere: 3.0).is_usable
  expect with_noise(seed, over_item_3: 12.0, elsewhere: 12.0).is_usable
}
