// Checks that stray positions neither make a look nor hide a loss.
import ../gaze { Analysis, analyze }
import ../src/screen { Point }
import ../src/settings { Settings }
import ../src/sketch { Samples, columns }

const ms = 1000

// Some samples at one point.
type Run { count: Int, point: Point }

fn at(count: Int, x: F64, y: F64 = 540.0) -> Run { Run { count, point: Point { x, y } } }
fn lost(count: Int) -> Run { at(count, F64.nan()) }

// A test that calls this tries the lost samples both as empty ones and dropped.
fn recorded(runs: [Run], period: Int = 10 * ms) -> Samples {
  is_dropped = each(false, true)
  var samples = Samples { period }
  for run in runs {
    for _ in 0..run.count {
      if is_dropped and run.point.x.is_nan() {
        samples.skip()
      } else {
        samples.add(run.point.x, run.point.y)
      }
    }
  }

  samples
}

// And one that calls this tries them both with joining and without.
fn analyzed(samples: Samples, settings: Settings = Settings {}) -> Analysis {
  analyze(samples.trial(), columns, Settings { ..settings, join_time: each(0, 100 * ms) })
}

fn expect_no_look(analysis: Analysis, item: Size) {
  expect analysis.items[item].looking_time == 0 and analysis.items[item].first_look is none
  expect analysis.moves.all(move => move.from != item and move.to != item)
}

test "one stray position before a short loss is no look" {
  (period, look, glance, loss) = each((10 * ms, 30, 1, 5), (ms, 300, 10, 59))
  runs = [
    at(look, 500.0),
    at(glance, 1000.0),
    at(1, 1400.0),
    lost(loss),
    at(1, 1000.0),
    lost(1),
    at(glance, 1000.0),
    at(look, 500.0),
  ]
  expect_no_look(analyzed(recorded(runs, period)), item: 3)
}

table Rate | period: Int {
  hz_30    | 33_333
  hz_60    | 16_667
  hz_100   | 10_000
  hz_1000  | 1000
}

// In samples.
type Few = Int where 1 <= it <= 3
type Several = Int where 0 <= it <= 7

// A few positions on item 1 or 2, and the loss after them.
type Glance { count: Few, is_on_item_2: Bool, loss: Several }

fn Glance.runs(self) -> List<Run> {
  [at(@count, if @is_on_item_2 { 1000.0 } else { 500.0 }), lost(@loss)]
}

test "an item that only one stray position fell on never gets a look" (
  before: List<Glance>,
  is_on_item_0: Bool,
  loss: Several,
  after: List<Glance>,
  rate: Rate,
  shortest: Several,
) {
  (item, x) = if is_on_item_0 { (0, 100.0) } else { (3, 1500.0) }
  runs = [at(30, 500.0)]
    + before.first_items(3).flat_map(glance => glance.runs())
    + [at(1, x), lost(loss)]
    + after.first_items(3).flat_map(glance => glance.runs())
    + [at(30, 500.0)]
  settings = Settings { min_fixation: shortest * rate.period, min_threshold: each(10.0, 1000.0) }
  expect_no_look(analyzed(recorded(runs, rate.period), settings), item)
}

test "a slow tracker's fixation may have just two positions, if neither is a stray" {
  analysis = analyzed(recorded([at(30, 500.0), at(4, 1000.0), at(30, 500.0)], period: 33_333))
  expect analysis.items[2].looking_time == 66_666
}
