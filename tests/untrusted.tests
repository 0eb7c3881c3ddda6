// Checks that a trial which lost its looks isn't passed off as good data.
import ../gaze { Analysis, analyze }
import ../src/settings { Settings }
import ../src/sketch { Samples, columns }

const ms = 1000

fn analyzed(samples: Samples, settings: Settings = Settings {}) -> Analysis {
  analyze(samples.trial(), columns, settings)
}

// Why a trial is unusable. It has to be usable if there's no reason.
fn reasons(analysis: Analysis) -> List<Text> {
  var given = List<Text>()
  if analysis.has_too_much_missing { given.push("missing") }
  if analysis.has_too_much_wide { given.push("wide") }
  if analysis.has_no_fixation { given.push("no fixation") }
  expect analysis.is_usable == given.is_empty()
  given
}

// Ten looks of `count` samples each, at two items in turn.
fn back_and_forth(count: Int, period: Int) -> Samples {
  var samples = Samples { period }
  for _ in 0..5 {
    samples.hold(count, 500.0)
    samples.hold(count, 1000.0)
  }

  samples
}

test "a trial whose looks are all too short is unusable" {
  analysis = analyzed(back_and_forth(5, period: 10 * ms))
  expect analysis.fixations.is_empty() and reasons(analysis) == ["no fixation"]
}

test "a trial whose times are in ms by mistake is unusable" {
  analysis = analyzed(back_and_forth(30, period: 10))
  expect analysis.fixations.is_empty() and reasons(analysis) == ["no fixation"]
}

test "a trial with no position is unusable, even if all of it may be missing" {
  var samples = Samples { period: 10 * ms }
  samples.hold(30, F64.nan())
  expect reasons(analyzed(samples, Settings { max_missing_percent: 100 })) == ["no fixation"]
  expect reasons(analyzed(samples)) == ["missing", "no fixation"]
}
