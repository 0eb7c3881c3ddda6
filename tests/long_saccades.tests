// Checks which saccades are long, and so may be looks that noise hid.
import ../src/settings { Settings }
import ../src/sketch { at, lost, ms, recorded, with_wobble, wobble }
import ./helpers { analyzed, doubtful, reasons, spans }

test "a long saccade doesn't end a visit" {
  analysis = analyzed(with_wobble(100, 32, 100, x: 500.0))
  expect analysis.fixations.size == 2 and analysis.visits.size == 1
  expect doubtful(analysis) == [0, 2, 3]
}

test "a saccade of exactly `max_saccade` isn't long" {
  (count, settings) = each((32, Settings { max_saccade: 340 * ms }), (13, Settings {}))
  analysis = analyzed(with_wobble(100, count, 100), settings)
  expect analysis.label_times.saccade == settings.max_saccade
  expect analysis.long_saccade_time == 0 and reasons(analysis) == [] and doubtful(analysis) == []
}

test "what's joined over is no long saccade" {
  analysis = analyzed(with_wobble(100, 14, 100, x: 500.0), Settings { join_time: 160 * ms })
  expect spans(analysis) == [(0, 2140)]
  expect analysis.long_saccade_time == 0 and reasons(analysis) == [] and doubtful(analysis) == []
}

test "a wobble beside a blink is part of the blink, and no long saccade" {
  analysis = analyzed(recorded([at(100, 500.0), wobble(32, 1400.0), lost(10), at(100, 1000.0)]))
  expect analysis.long_saccade_time == 0 and reasons(analysis) == [] and doubtful(analysis) == []
}
