// Checks which first looks are doubtful: those after a long pause, a wide fixation or a long
// saccade.
import ../gaze { analyze }
import ../src/settings { Settings }
import ../src/sketch {
  Run, Samples, at, columns, dishes, drift, lost, ms, recorded, with_wobble, wobble,
}
import ./helpers { analyzed, doubtful, first_looks, move, reasons, spans }

test "a long pause is no move, and makes every later first look doubtful" {
  (empty, max_pause, is_long) = each((50, 500, false), (51, 500, true), (51, 510, false))
  samples = recorded([at(100, 200.0), lost(empty), at(100, 1000.0)])
  analysis = analyzed(samples, Settings { max_pause: max_pause * ms }, items: dishes)
  expect first_looks(analysis) == [some(0), some((1000 + 10 * empty) * ms), none]
  expect doubtful(analysis) == if is_long { [1, 2][..] } else { [] }
  expect analysis.moves == if is_long { [] } else { [move(0, 1)][..] }
}

test "a long pause at the end only casts doubt on the items with no visit" {
  analysis = analyzed(recorded([at(200, 200.0), lost(51)]), items: dishes)
  expect first_looks(analysis) == [some(0), none, none]
  expect doubtful(analysis) == [1, 2]
}

test "a long pause at the start casts doubt on every item" {
  analysis = analyzed(recorded([lost(51), at(200, 200.0)]), items: dishes)
  expect first_looks(analysis) == [some(510 * ms), none, none]
  expect doubtful(analysis) == [0, 1, 2]
}

// A look at `x`, a wide one at item 1, and a look at item 2.
fn with_drift(x: F64) -> Samples {
  recorded([at(300, x), lost(10)] + drift(100, 850.0, 3.0) + [lost(10), at(100, 1400.0)])
}

test "a wide fixation makes its own first look doubtful, and every later one" {
  analysis = analyzed(with_drift(200.0), items: dishes)
  expect analysis.is_usable
  expect analysis.visits.map(row => (row.place, row.is_wide))
    == [(some(0), false), (some(1), true), (some(2), false)]
  expect first_looks(analysis) == [some(0), some(3100 * ms), some(4200 * ms)]
  expect analysis.moves == [move(0, 1), move(1, 2)]
  expect doubtful(analysis) == [1, 2]
}

test "a wide fixation later in an item's first visit leaves its first look sure" {
  analysis = analyzed(with_drift(900.0), items: dishes)
  expect analysis.visits[0].is_wide
  expect doubtful(analysis) == [0, 2]
}

test "a long saccade casts doubt on every later first look, but doesn't prevent a move" {
  analysis = analyzed(with_wobble(100, 32, 100))
  expect spans(analysis) == [(0, 990), (1330, 990)]
  expect analysis.moves == [move(1, 2)]
  expect analysis.long_saccade_time == 340 * ms and reasons(analysis) == ["long saccades"]
  expect doubtful(analysis) == [0, 2, 3]
}

test "a long saccade at the start casts doubt on every item, and at the end on those with no visit" {
  expect doubtful(analyzed(with_wobble(0, 32, 100))) == [0, 1, 2, 3]
  expect doubtful(analyzed(with_wobble(100, 32, 0))) == [0, 2, 3]
}

test "of two long saccades, the doubt begins at the first" {
  (max_saccade, time, items): (Int, Int, List<Int>) =
    each((150, 500, [1, 2, 3]), (160, 340, [2, 3]))
  runs = [at(100, 200.0), wobble(14, 1400.0), at(100, 500.0), wobble(32, 1400.0), at(100, 1000.0)]
  analysis = analyzed(recorded(runs), Settings { max_saccade: max_saccade * ms })
  expect analysis.long_saccade_time == time * ms and doubtful(analysis) == items
  expect analysis.moves == [move(0, 1), move(1, 2)]
}

type Dish = Int where 0 <= it <= 3
type Tracking = tracked | empty | dropped

// A look lasts 510 ms, which is just over `max_pause`, and `extra` samples more.
type Look { dish: Dish, extra: u8, tracking: Tracking }

// This test and the next judge by the script that the eye followed, and not by the fixation table.
test "a long look that was lost makes no false move, and no false first look that's trusted" (
  looks: List<Look>,
  start: i32,
) {
  var samples = Samples { period: 10_000, end: start }, starts = List<Int>()
  samples.hold(1, F64.nan())
  for look in looks {
    starts.push(samples.end - start)
    count = 51 + Int(look.extra)
    match look.tracking {
      :tracked => samples.hold(count, 400.0 * F64(look.dish) + 200.0)
      :empty => samples.hold(count, F64.nan())
      :dropped => for _ in 0..count { samples.skip() }
    }
  }

  analysis = analyze(samples.trial(), columns, Settings {})
  for dish, item in analysis.items {
    if item.is_first_look_doubtful {
      expect looks.any(look => look.tracking != :tracked)
    } else if looks.find_where(look => look.dish == dish) is some(first) {
      // A jump takes one sample from the look after it.
      expect item.first_look is some(time) and 0 <= time - starts[first] <= samples.period
    } else {
      expect item.first_look is none
    }
  }

  for move in analysis.moves {
    made = List.filled_by(looks.size - 1, k => (looks[k].dish, looks[k + 1].dish))
    expect move.count <= made.count(((from, to)) => move.from == from and move.to == to)
  }
}

// A look of 160 ms, which is just over `max_saccade`, and `extra` samples more.
type Glance { dish: Dish, extra: Extra, is_noisy: Bool }
type Extra = Int where 0 <= it <= 50

test "a look that noise hid makes no false first look that's trusted, and few in a usable trial" (
  glances: List<Glance>,
) {
  var runs = List<Run>(), starts = List<Int>(), hidden = 0
  for glance in glances {
    starts.push(10 * ms * runs.sum(run => run.count))
    (count, x) = (16 + glance.extra, 400.0 * F64(glance.dish) + 200.0)
    runs.push(if glance.is_noisy { wobble(count, x) } else { at(count, x) })
    if glance.is_noisy { hidden += count }
  }

  // Most of the trial is quiet, so the threshold is.
  samples = recorded(runs + [at(100 + 2 * hidden, 1800.0)])

  analysis = analyze(samples.trial(), columns, Settings {})
  if analysis.is_usable { expect 20 * hidden <= samples.times.size }
  for dish, item in analysis.items {
    if item.is_first_look_doubtful {
      expect hidden > 0
    } else if glances.find_where(glance => glance.dish == dish) is some(first) {
      expect item.first_look is some(time) and 0 <= time - starts[first] <= samples.period
    } else {
      expect item.first_look is none
    }
  }
}
