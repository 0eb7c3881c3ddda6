// Checks that a trial which lost its looks isn't passed off as good data.
import random
import ../gaze { Analysis }
import ../src/moves { Move }
import ../src/settings { Settings }
import ../src/sketch { Samples, at, lost, ms, recorded, sketch, wobble }
import ./helpers { analyzed, doubtful }

// Why a trial is unusable. It has to be usable if there's no reason.
fn reasons(analysis: Analysis) -> List<Text> {
  var given = List<Text>()
  if analysis.has_too_much_missing { given.push("missing") }
  if analysis.has_too_much_wide { given.push("wide") }
  if analysis.has_too_much_long_saccade { given.push("long saccades") }
  if analysis.has_no_fixation { given.push("no fixation") }
  expect analysis.is_usable == given.is_empty()
  given
}

// Ten looks of `count` samples each, at two items in turn.
fn back_and_forth(count: Int, period: Int) -> Samples {
  recorded(List.filled_by(10, k => at(count, if k % 2 == 0 { 500.0 } else { 1000.0 })), period)
}

test "a trial whose looks are all too short is unusable" {
  analysis = analyzed(back_and_forth(5, period: 10 * ms))
  expect analysis.fixations.is_empty() and reasons(analysis) == ["long saccades", "no fixation"]
  expect analysis.long_saccade_time == 500 * ms
}

test "a trial whose times are in ms by mistake is unusable" {
  analysis = analyzed(back_and_forth(30, period: 10))
  expect analysis.fixations.is_empty() and reasons(analysis) == ["no fixation"]
}

test "a trial with no position is unusable, even if all of it may be missing" {
  samples = recorded([lost(30)])
  expect reasons(analyzed(samples, Settings { max_missing_percent: 100 })) == ["no fixation"]
  expect reasons(analyzed(samples)) == ["missing", "no fixation"]
}

// Looks of 300 ms at 1000 Hz. The noise is in pixels.
fn with_noise(seed: Int, over_item_3: F64, elsewhere: F64) -> Analysis {
  var samples = Samples { period: ms }, rng = random.new(seed)
  for _ in 0..4 {
    for x in [200.0, 600.0, 1000.0, 1400.0, 600.0] {
      noise = if x == 1400.0 { over_item_3 } else { elsewhere }
      for _ in 0..300 {
        samples.add(x + noise * rng.normal(), 540.0 + noise * rng.normal())
      }
    }
  }

  analyzed(samples, Settings { join_time: 100 * ms })
}

test "a trial is unusable if the tracker is much noisier over one item" {
  seed = each(0..5)
  expect reasons(with_noise(seed, over_item_3: 12.0, elsewhere: 3.0)) == ["long saccades"]
  expect with_noise(seed, over_item_3: 3.0, elsewhere: 3.0).is_usable
  expect with_noise(seed, over_item_3: 12.0, elsewhere: 12.0).is_usable
}

// At 100 Hz: a look at item 1, a wobble over item 3, and a look at `x`.
fn with_wobble(before: Int, during: Int, after: Int, x: F64 = 1000.0) -> Samples {
  recorded([at(before, 500.0), wobble(during, 1400.0), at(after, x)])
}

fn spans(analysis: Analysis) -> List<(Int, Int)> {
  analysis.fixations.map(row => (row.start / ms, row.duration / ms))
}

test "a long saccade casts doubt on every later first look, but doesn't prevent a move" {
  analysis = analyzed(with_wobble(100, 32, 100))
  expect spans(analysis) == [(0, 990), (1330, 990)]
  expect analysis.moves == [Move { from: 1, to: 2, count: 1 }]
  expect analysis.long_saccade_time == 340 * ms and reasons(analysis) == ["long saccades"]
  expect doubtful(analysis) == [0, 2, 3]
}

test "a long saccade doesn't end a visit" {
  analysis = analyzed(with_wobble(100, 32, 100, x: 500.0))
  expect analysis.fixations.size == 2 and analysis.visits.size == 1
  expect doubtful(analysis) == [0, 2, 3]
}

test "a long saccade at the start casts doubt on every item, and at the end on those with no visit" {
  expect doubtful(analyzed(with_wobble(0, 32, 100))) == [0, 1, 2, 3]
  expect doubtful(analyzed(with_wobble(100, 32, 0))) == [0, 2, 3]
}

test "a saccade of exactly `max_saccade` isn't long" {
  (count, settings) = each((32, Settings { max_saccade: 340 * ms }), (13, Settings {}))
  analysis = analyzed(with_wobble(100, count, 100), settings)
  expect analysis.label_times.saccade == settings.max_saccade
  expect analysis.long_saccade_time == 0 and reasons(analysis) == [] and doubtful(analysis) == []
}

test "a trial is unusable once over a twentieth of it is in long saccades" {
  at_limit = analyzed(with_wobble(153, 14, 153))
  expect at_limit.long_saccade_time == 160 * ms and reasons(at_limit) == []
  expect doubtful(at_limit) == [0, 2, 3]
  expect reasons(analyzed(with_wobble(153, 14, 152))) == ["long saccades"]
}

test "what's joined over is no long saccade" {
  analysis = analyzed(with_wobble(100, 14, 100, x: 500.0), Settings { join_time: 160 * ms })
  expect spans(analysis) == [(0, 2140)]
  expect analysis.long_saccade_time == 0 and reasons(analysis) == [] and doubtful(analysis) == []
}

test "a wobble beside a blink is part of the blink, and no long saccade" {
  analysis = analyzed(recorded([at(100, 500.0), wobble(32, 1400.0), lost(10), at(100, 1000.0)]))
  expect analysis.long_saccade_time == 0 and reasons(analysis) == [] and doubtful(analysis) == []
}

test "a trial may be unusable for three reasons at once" {
  settings = Settings { min_threshold: 200.0, max_saccade: 0 }
  expect reasons(analyzed(sketch("1111222299999999........"), settings))
    == ["missing", "wide", "long saccades"]
}
