// Checks that one stray position neither makes a look nor spoils one.
import ../gaze { Analysis }
import ../src/settings { Settings }
import ../src/sketch { Run, at, lost, ms, sent_or_dropped, sketch }
import ./helpers { Rate, Several, analyzed, joined_or_not }

test "a stray position neither splits a fixation nor moves it" {
  rows = analyzed(sketch("111191111")).fixations
  expect rows.map(row => (row.duration, row.center.x)) == [(90_000, 100.0)]
}

fn expect_no_look(analysis: Analysis, item: Size) {
  expect analysis.items[item].looking_time == 0 and analysis.items[item].first_look is none
  expect analysis.moves.all(move => move.from != item and move.to != item)
}

test "one stray position before a short loss is no look" {
  (period, look, glance, loss) = each((10 * ms, 30, 1, 5), (ms, 300, 10, 59))
  runs = [
    at(look, 500.0),
    at(glance, 1000.0),
    at(1, 1400.0),
    lost(loss),
    at(1, 1000.0),
    lost(1),
    at(glance, 1000.0),
    at(look, 500.0),
  ]
  expect_no_look(analyzed(sent_or_dropped(runs, period), joined_or_not()), item: 3)
}

// In samples.
type Few = Int where 1 <= it <= 3

// A few positions on item 1 or 2, and the loss after them.
type Glance { count: Few, is_on_item_2: Bool, loss: Several }

fn Glance.runs(self) -> List<Run> {
  [at(@count, if @is_on_item_2 { 1000.0 } else { 500.0 }), lost(@loss)]
}

test "an item that only one stray position fell on never gets a look" (
  before: List<Glance>,
  is_on_item_0: Bool,
  loss: Several,
  after: List<Glance>,
  rate: Rate,
  shortest: Several,
) {
  (item, x) = if is_on_item_0 { (0, 100.0) } else { (3, 1500.0) }
  runs = [at(30, 500.0)]
    + before.first_items(3).flat_map(glance => glance.runs())
    + [at(1, x), lost(loss)]
    + after.first_items(3).flat_map(glance => glance.runs())
    + [at(30, 500.0)]
  settings = Settings { min_fixation: shortest * rate.period, min_threshold: each(10.0, 1000.0) }
  expect_no_look(analyzed(sent_or_dropped(runs, rate.period), joined_or_not(settings)), item)
}

test "a slow tracker's fixation may have just two positions, if neither is a stray" {
  analysis = analyzed(
    sent_or_dropped([at(30, 500.0), at(4, 1000.0), at(30, 500.0)], period: 33_333),
    joined_or_not(),
  )
  expect analysis.items[2].looking_time == 66_666
}
