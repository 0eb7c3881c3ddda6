// Checks that far positions can't hide a long loss by breaking it into short ones.
import random
import ../gaze { Analysis, analyze }
import ../src/screen { Point }
import ../src/settings { Settings }
import ../src/sketch {
  Run, Samples, around, at, columns, lost, ms, recorded, sent_or_dropped, sketch,
}
import ./helpers {
  Rate, Several, analyzed, doubtful, durations, joined_or_not, narrow_rows, reasons, spans,
}
import ./reader { FarCount, Reader, ShortLoss, menu }

test "a stray position in the middle of a long loss doesn't let a fixation bridge it" {
  (loss, before) = each((".......", 80_000), ("_______", 70_000))
  expect durations(analyzed(sketch("11111111{loss}9{loss}11111111"))) == [before, 80_000]
}

test "two strays on opposite sides don't let a fixation bridge a long loss" {
  expect durations(analyzed(sketch("55555555...9...1...55555555"))) == [80_000, 80_000]
}

test "one position ends a loss if it's within 1 degree of a neighbor, and is a stray beyond that" {
  (x, expected): (F64, List<(Int, Int)>) =
    each((998.0, [(0, 690)]), (999.0, [(0, 300), (390, 300)]))
  samples = recorded([at(30, 960.0), lost(7), at(1, x), lost(1), at(30, 960.0)])
  analysis = analyzed(samples, Settings { min_threshold: 1000.0 })
  expect spans(analysis) == expected and analysis.label_times.blink == 0
}

test "far positions that agree don't end a loss if the threshold finds them moving" {
  analysis = analyzed(recorded([at(30, 500.0), lost(7), at(4, 800.0), lost(4), at(30, 500.0)]))
  expect spans(analysis) == [(0, 290), (460, 290)]
  expect reasons(analysis) == ["long saccades"] and analysis.long_saccade_time == 170 * ms
}

// Each is over 7 degrees from the look at x = 500.
const scattered: List<Run> = [at(1, 800.0), at(1, 500.0, 840.0), at(1, 200.0), at(1, 500.0, 240.0)]

// Expects just two fixations, both at x = 500, with none of the time between `left` and `returned`.
fn expect_apart(analysis: Analysis, left: Int, returned: Int) {
  rows = analysis.fixations
  expect rows.map(row => row.center) == List.filled(2, Point { x: 500.0, y: 540.0 })
  expect rows[0].start + rows[0].duration <= left and rows[1].start >= returned
}

test "four scattered strays don't let a fixation bridge a long loss" {
  runs = [at(30, 500.0), lost(7)] + scattered + [lost(4), at(30, 500.0)]
  expect_apart(analyzed(sent_or_dropped(runs), joined_or_not()), left: 300 * ms, returned: 450 * ms)
}

test "nor do three, and neither fixation has a part of that loss" {
  runs = [at(30, 500.0), lost(7)] + scattered[..3] + [lost(3), at(30, 500.0)]
  expect_apart(analyzed(sent_or_dropped(runs), joined_or_not()), left: 300 * ms, returned: 430 * ms)
}

test "nor does a whole second of them" {
  var runs: List<Run> = [at(300, 500.0)]
  for _ in 0..12 { runs += [lost(4)] + scattered }
  runs += [lost(4), at(300, 500.0)]
  expect_apart(
    analyzed(sent_or_dropped(runs), joined_or_not()),
    left: 3000 * ms,
    returned: 4000 * ms,
  )
}

test "nor do far positions on both sides of the look, with their mean on it" {
  runs = [
    at(30, 500.0),
    at(2, 200.0),
    at(1, 800.0),
    lost(3),
    at(1, 200.0),
    lost(1),
    at(1, 200.0),
    lost(1),
    at(30, 500.0),
  ]
  samples = sent_or_dropped(runs, period: 16_667)
  rows = analyzed(samples, joined_or_not()).fixations
  expect rows[0].first_sample == 0 and rows[0].end_sample <= 30
  expect rows[rows.size - 1].end_sample == samples.times.size
}

test "a broken loss is a saccade, which is one sample longer if the lost ones were dropped" {
  runs = [at(30, 500.0), lost(7)] + scattered + [lost(4), at(30, 500.0)]
  sent = analyzed(recorded(runs))
  expect sent.label_times.saccade == 150 * ms and reasons(sent) == [] and doubtful(sent) == []

  dropped = analyzed(recorded(runs, drops_lost: true))
  expect dropped.label_times.saccade == 160 * ms and reasons(dropped) == ["long saccades"]
  expect doubtful(dropped) == [0, 2, 3]
}

test "the same losses are bridged if the positions between them are on the look" {
  runs = [at(30, 500.0), lost(7), at(4, 500.0), lost(4), at(30, 500.0)]
  expect durations(analyzed(sent_or_dropped(runs), joined_or_not())) == [750 * ms]
}

type Direction = Int where 0 <= it <= 3

// Some far positions, and the loss after them. Each is a turn further round the look than the last.
type Burst { turn: Direction, turns: List<Direction>, loss: Several }

test "no fixation bridges a long loss, however the far positions in it are scattered" (
  first_loss: Several,
  bursts: List<Burst>,
  rate: Rate,
) {
  // At 1000 Hz, a short loss is many samples.
  scale = if rate == :hz_1000 { 10 } else { 1 }
  var middle: List<Run> = [lost(scale * first_loss)], direction = 0
  for burst in bursts.first_items(4) {
    for turn in [burst.turn] + burst.turns.first_items(5) {
      direction = (direction + 1 + turn) % 4
      middle.push(scattered[direction])
    }

    middle.push(lost(scale * burst.loss))
  }

  look = at(60 * scale, 500.0)
  rows = analyzed(sent_or_dropped([look] + middle + [look], rate.period), joined_or_not()).fixations
  left = look.count * rate.period
  returned = left + middle.sum(run => run.count) * rate.period
  missing = middle.filter(run => run.point.x.is_nan()).sum(run => run.count) * rate.period
  if missing > 75 * ms {
    expect rows.all(row => row.start >= left or row.start + row.duration <= returned)
  }
}

test "a slow drift has no strays, however much of it is lost or however far it goes" {
  var runs: List<Run> = []
  for i in 0..30 { runs += [at(3, 500.0 + 6.0 * F64(i)), lost(1)] }
  runs += [at(3, 680.0), lost(10), at(30, 1000.0)]
  row = analyzed(sent_or_dropped(runs), joined_or_not()).fixations[0]
  expect row.start == 0 and row.duration >= 1220 * ms and row.is_wide
}

test "strays don't break a fixation until the losses around them are over `max_gap`" {
  samples = sent_or_dropped([at(30, 500.0), lost(7)] + scattered + [lost(4), at(30, 500.0)])
  (max_gap, count) = each((110 * ms, 1), (110 * ms - 1, 2))
  expect analyzed(samples, joined_or_not(Settings { max_gap })).fixations.size == count
}

test "neither a high threshold nor a wide `join_distance` lets strays hide a long loss" {
  samples = sent_or_dropped([at(30, 500.0), lost(7)] + scattered + [lost(4), at(30, 500.0)])
  settings = Settings { min_threshold: each(10.0, 1e6), join_time: 1000 * ms, join_distance: 90.0 }
  expect_apart(analyze(samples.trial(), columns, settings), left: 300 * ms, returned: 450 * ms)
}

test "a fixation has no part of a loss that strays link to a blink" {
  runs = [at(30, 500.0), lost(2)] + scattered + scattered + [lost(10), at(30, 500.0)]
  expect_apart(analyzed(sent_or_dropped(runs), joined_or_not()), left: 300 * ms, returned: 500 * ms)
}

test "dropped samples at a fixation's end don't add up with those after the next position" {
  runs = [at(30, 500.0), lost(1), at(1, 500.0), lost(7), at(1, 500.0), at(30, 1000.0)]
  expect analyzed(sent_or_dropped(runs), joined_or_not()).fixations[0].duration >= 310 * ms
}

table Side | y: F64 {
  above    | -200.0
  below    | 800.0
}

test "no fixation bridges a long loss that's broken only by positions far away" (
  first_loss: ShortLoss,
  breaks: List<(FarCount, Side, ShortLoss)>,
  is_dropped: Bool,
) {
  period = each(16_667, 10_000, 4000, 1000)
  most_far = each(1, 12)  // Lone ones are the hardest to notice, and would seldom be drawn.
  var reader = Reader { rng: random.new(1), noise: 0.02, samples: Samples { period } }
  point = Point { x: 700.0, y: 300.0 }
  reader.glide(point, point, 1_000_000)

  left = reader.samples.end
  reader.lose(first_loss, is_dropped)
  var lost_ms: Int = first_loss
  for (count, side, loss) in breaks.first_items(3) {
    for _ in 0..min(count, most_far) { reader.samples.add(700.0, side.y) }
    reader.lose(loss, is_dropped)
    lost_ms += loss
  }

  returned = reader.samples.end
  reader.glide(point, point, 1_000_000)

  settings = Settings { join_time: each(0, 100_000, 1_000_000) }
  rows = analyze(reader.samples.trial(), menu, settings).fixations.filter(row => row.region == 0)
  if breaks.is_empty() { expect rows.size == 1 }
  if lost_ms > 75 {
    expect rows.size == 2
    expect rows[0].start + rows[0].duration <= left and rows[1].start >= returned
  }
}

test "close fixations aren't joined across a long loss that only far positions break up" {
  cut = each(".......9.", "_______9_", "....9999....", "...999...111..")
  settings = Settings { join_time: 200 * ms }
  analysis = analyzed(around(cut), settings)
  expect analysis == analyzed(around(cut))
  expect narrow_rows(analysis).size == 2 and analysis.label_times.blink == 0
  expect narrow_rows(analyzed(around(cut), Settings { ..settings, max_gap: 80 * ms })).size == 1
}

test "between close fixations, short losses don't add up across a position that's near either" {
  for (x, count) in [(925.0, 2), (935.0, 1), (980.0, 1), (990.0, 2)] {
    samples = recorded([at(30, 950.0), lost(7), at(1, x), lost(1), at(30, 965.0)])
    expect narrow_rows(analyzed(samples, Settings { join_time: 200 * ms })).size == count
  }
}
