// Checks that stray positions neither make a look nor hide a loss.
import ../gaze { Analysis, analyze }
import ../src/screen { Point }
import ../src/settings { Settings }
import ../src/sketch { Run, Samples, at, columns, lost, ms, recorded }
import ./helpers { Rate, analyzed, durations }

// A test that calls this tries the lost samples both as empty ones and dropped.
fn sent_or_dropped(runs: [Run], period: Int = 10 * ms) -> Samples {
  recorded(runs, period, drops_lost: each(false, true))
}

// And one that calls this tries them both with joining and without.
fn joined_or_not(settings: Settings = Settings {}) -> Settings {
  Settings { ..settings, join_time: each(0, 100 * ms) }
}

fn expect_no_look(analysis: Analysis, item: Size) {
  expect analysis.items[item].looking_time == 0 and analysis.items[item].first_look is none
  expect analysis.moves.all(move => move.from != item and move.to != item)
}

test "one stray position before a short loss is no look" {
  (period, look, glance, loss) = each((10 * ms, 30, 1, 5), (ms, 300, 10, 59))
  runs = [
    at(look, 500.0),
    at(glance, 1000.0),
    at(1, 1400.0),
    lost(loss),
    at(1, 1000.0),
    lost(1),
    at(glance, 1000.0),
    at(look, 500.0),
  ]
  expect_no_look(analyzed(sent_or_dropped(runs, period), joined_or_not()), item: 3)
}

// In samples.
type Few = Int where 1 <= it <= 3
type Several = Int where 0 <= it <= 7

// A few positions on item 1 or 2, and the loss after them.
type Glance { count: Few, is_on_item_2: Bool, loss: Several }

fn Glance.runs(self) -> List<Run> {
  [at(@count, if @is_on_item_2 { 1000.0 } else { 500.0 }), lost(@loss)]
}

test "an item that only one stray position fell on never gets a look" (
  before: List<Glance>,
  is_on_item_0: Bool,
  loss: Several,
  after: List<Glance>,
  rate: Rate,
  shortest: Several,
) {
  (item, x) = if is_on_item_0 { (0, 100.0) } else { (3, 1500.0) }
  runs = [at(30, 500.0)]
    + before.first_items(3).flat_map(glance => glance.runs())
    + [at(1, x), lost(loss)]
    + after.first_items(3).flat_map(glance => glance.runs())
    + [at(30, 500.0)]
  settings = Settings { min_fixation: shortest * rate.period, min_threshold: each(10.0, 1000.0) }
  expect_no_look(analyzed(sent_or_dropped(runs, rate.period), joined_or_not(settings)), item)
}

test "a slow tracker's fixation may have just two positions, if neither is a stray" {
  analysis = analyzed(
    sent_or_dropped([at(30, 500.0), at(4, 1000.0), at(30, 500.0)], period: 33_333),
    joined_or_not(),
  )
  expect analysis.items[2].looking_time == 66_666
}

// Each is over 7 degrees from the look at x = 500.
const scattered: List<Run> = [at(1, 800.0), at(1, 500.0, 840.0), at(1, 200.0), at(1, 500.0, 240.0)]

// Expects just two fixations, both at x = 500, with none of the time between `left` and `returned`.
fn expect_apart(analysis: Analysis, left: Int, returned: Int) {
  rows = analysis.fixations
  expect rows.map(row => row.center) == List.filled(2, Point { x: 500.0, y: 540.0 })
  expect rows[0].start + rows[0].duration <= left and rows[1].start >= returned
}

test "four scattered strays don't let a fixation bridge a long loss" {
  runs = [at(30, 500.0), lost(7)] + scattered + [lost(4), at(30, 500.0)]
  expect_apart(analyzed(sent_or_dropped(runs), joined_or_not()), left: 300 * ms, returned: 450 * ms)
}

test "nor do three, and neither fixation has a part of that loss" {
  runs = [at(30, 500.0), lost(7)] + scattered[..3] + [lost(3), at(30, 500.0)]
  expect_apart(analyzed(sent_or_dropped(runs), joined_or_not()), left: 300 * ms, returned: 430 * ms)
}

test "nor does a whole second of them" {
  var runs: List<Run> = [at(300, 500.0)]
  for _ in 0..12 { runs += [lost(4)] + scattered }
  runs += [lost(4), at(300, 500.0)]
  expect_apart(
    analyzed(sent_or_dropped(runs), joined_or_not()),
    left: 3000 * ms,
    returned: 4000 * ms,
  )
}

test "nor do strays on both sides of the look, with their mean on it" {
  runs = [
    at(30, 500.0),
    at(2, 200.0),
    at(1, 800.0),
    lost(3),
    at(1, 200.0),
    lost(1),
    at(1, 200.0),
    lost(1),
    at(30, 500.0),
  ]
  samples = sent_or_dropped(runs, period: 16_667)
  rows = analyzed(samples, joined_or_not()).fixations
  expect rows[0].first_sample == 0 and rows[0].end_sample <= 30
  expect rows[rows.size - 1].end_sample == samples.times.size
}

test "the same losses are bridged if the positions between them are on the look" {
  runs = [at(30, 500.0), lost(7), at(4, 500.0), lost(4), at(30, 500.0)]
  expect durations(analyzed(sent_or_dropped(runs), joined_or_not())) == [750 * ms]
}

type Direction = Int where 0 <= it <= 3

// Some far positions, and the loss after them. Each is a turn further round the look than the last.
type Burst { turn: Direction, turns: List<Direction>, loss: Several }

test "no fixation bridges a long loss, however the far positions in it are scattered" (
  first_loss: Several,
  bursts: List<Burst>,
  rate: Rate,
) {
  // At 1000 Hz, a short loss is many samples.
  scale = if rate == :hz_1000 { 10 } else { 1 }
  var middle: List<Run> = [lost(scale * first_loss)], direction = 0
  for burst in bursts.first_items(4) {
    for turn in [burst.turn] + burst.turns.first_items(5) {
      direction = (direction + 1 + turn) % 4
      middle.push(scattered[direction])
    }

    middle.push(lost(scale * burst.loss))
  }

  look = at(60 * scale, 500.0)
  rows = analyzed(sent_or_dropped([look] + middle + [look], rate.period), joined_or_not()).fixations
  left = look.count * rate.period
  returned = left + middle.sum(run => run.count) * rate.period
  missing = middle.filter(run => run.point.x.is_nan()).sum(run => run.count) * rate.period
  if missing > 75 * ms {
    expect rows.all(row => row.start >= left or row.start + row.duration <= returned)
  }
}

test "a slow drift has no strays, however much of it is lost or however far it goes" {
  var runs: List<Run> = []
  for i in 0..30 { runs += [at(3, 500.0 + 6.0 * F64(i)), lost(1)] }
  runs += [at(3, 680.0), lost(10), at(30, 1000.0)]
  row = analyzed(sent_or_dropped(runs), joined_or_not()).fixations[0]
  expect row.start == 0 and row.duration >= 1220 * ms and row.is_wide
}

test "strays don't break a fixation until the losses around them are over `max_gap`" {
  samples = sent_or_dropped([at(30, 500.0), lost(7)] + scattered + [lost(4), at(30, 500.0)])
  (max_gap, count) = each((110 * ms, 1), (110 * ms - 1, 2))
  expect analyzed(samples, joined_or_not(Settings { max_gap })).fixations.size == count
}

test "neither a high threshold nor a wide `join_distance` lets strays hide a long loss" {
  samples = sent_or_dropped([at(30, 500.0), lost(7)] + scattered + [lost(4), at(30, 500.0)])
  settings = Settings { min_threshold: each(10.0, 1e6), join_time: 1000 * ms, join_distance: 90.0 }
  expect_apart(analyze(samples.trial(), columns, settings), left: 300 * ms, returned: 450 * ms)
}

test "a fixation has no part of a loss that strays link to a blink" {
  runs = [at(30, 500.0), lost(2)] + scattered + scattered + [lost(10), at(30, 500.0)]
  expect_apart(analyzed(sent_or_dropped(runs), joined_or_not()), left: 300 * ms, returned: 500 * ms)
}

test "dropped samples at a fixation's end don't add up with those after the next position" {
  runs = [at(30, 500.0), lost(1), at(1, 500.0), lost(7), at(1, 500.0), at(30, 1000.0)]
  expect analyzed(sent_or_dropped(runs), joined_or_not()).fixations[0].duration >= 310 * ms
}
