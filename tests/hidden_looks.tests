// Checks that lost or noisy tracking can't spoil a first look or a move unnoticed. The judge is the
// script that the eye followed, and not the fixation table.
import ../gaze { analyze }
import ../src/settings { Settings }
import ../src/sketch { Run, Samples, at, columns, ms, recorded, wobble }

type Dish = Int where 0 <= it <= 3
type Tracking = tracked | empty | dropped

// A look lasts 510 ms, which is just over `max_pause`, and `extra` samples more.
type Look { dish: Dish, extra: u8, tracking: Tracking }

test "a long look that was lost makes no false move, and no false first look that's trusted" (
  looks: List<Look>,
  start: i32,
) {
  var samples = Samples { period: 10_000, end: start }, starts = List<Int>()
  samples.hold(1, F64.nan())
  for look in looks {
    starts.push(samples.end - start)
    count = 51 + Int(look.extra)
    match look.tracking {
      :tracked => samples.hold(count, 400.0 * F64(look.dish) + 200.0)
      :empty => samples.hold(count, F64.nan())
      :dropped => for _ in 0..count { samples.skip() }
    }
  }

  analysis = analyze(samples.trial(), columns, Settings {})
  for dish, item in analysis.items {
    if item.is_first_look_doubtful {
      expect looks.any(look => look.tracking != :tracked)
    } else if looks.find_where(look => look.dish == dish) is some(first) {
      // A jump takes one sample from the look after it.
      expect item.first_look is some(time) and 0 <= time - starts[first] <= samples.period
    } else {
      expect item.first_look is none
    }
  }

  for move in analysis.moves {
    made = List.filled_by(looks.size - 1, k => (looks[k].dish, looks[k + 1].dish))
    expect move.count <= made.count(((from, to)) => move.from == from and move.to == to)
  }
}

// A look of 160 ms, which is just over `max_saccade`, and `extra` samples more.
type Glance { dish: Dish, extra: Extra, is_noisy: Bool }
type Extra = Int where 0 <= it <= 50

test "a look that noise hid makes no false first look that's trusted, and few in a usable trial" (
  glances: List<Glance>,
) {
  var runs = List<Run>(), starts = List<Int>(), hidden = 0
  for glance in glances {
    starts.push(10 * ms * runs.sum(run => run.count))
    (count, x) = (16 + glance.extra, 400.0 * F64(glance.dish) + 200.0)
    runs.push(if glance.is_noisy { wobble(count, x) } else { at(count, x) })
    if glance.is_noisy { hidden += count }
  }

  // Most of the trial is quiet, so the threshold is.
  samples = recorded(runs + [at(100 + 2 * hidden, 1800.0)])

  analysis = analyze(samples.trial(), columns, Settings {})
  if analysis.is_usable { expect 20 * hidden <= samples.times.size }
  for dish, item in analysis.items {
    if item.is_first_look_doubtful {
      expect hidden > 0
    } else if glances.find_where(glance => glance.dish == dish) is some(first) {
      expect item.first_look is some(time) and 0 <= time - starts[first] <= samples.period
    } else {
      expect item.first_look is none
    }
  }
}
