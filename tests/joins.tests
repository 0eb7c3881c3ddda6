// Checks that a look which was cut in two is joined.
import ../gaze { analyze }
import ../src/moves { Move }
import ../src/screen { Point }
import ../src/settings { Settings }
import ../src/sketch { around, at, looks, lost, monitor, ms, recorded }
import ./helpers { analyzed, narrow_rows }
import ./reader { menu, read_menu }

const lab = Settings { join_time: 100 * ms }
const no_joining = Settings {}

const cut_in_two = recorded([at(30, 500.0), at(2, 600.0), at(30, 500.0)])

test "a look that two far positions cut stays in two if `join_time` is less than the cut" {
  analysis = analyzed(cut_in_two, Settings { join_time: each(0, 39 * ms, 40 * ms - 1) })
  expect narrow_rows(analysis) == [(0, 290, 500.0), (330, 290, 500.0)]
  expect analysis.label_times.saccade == 40 * ms and analysis.noise.threshold == 10.0
}

test "it's joined once `join_time` reaches the cut, even at a `join_distance` of 0" {
  settings = Settings {
    join_time: each(40 * ms, 100 * ms, Int.max_value()),
    join_distance: each(0.5, 0.0),
  }

  analysis = analyzed(cut_in_two, settings)
  expect analysis.labels.all(label => label == :fixation)
  expect narrow_rows(analysis) == [(0, 620, 500.0)] and analysis.noise.threshold == 10.0
  expect analysis.items[1].fixation_count == 1 and analysis.items[1].looking_time == 620 * ms
}

test "fixations are joined only if their centers are within `join_distance`" {
  expect narrow_rows(analyzed(recorded(looks([950.0, 965.0])), lab)) == [(0, 600, 957.5)]

  apart = recorded(looks([950.0, 975.0]))
  expect narrow_rows(analyzed(apart, lab)) == [(0, 290, 950.0), (310, 290, 975.0)]
  expect narrow_rows(analyzed(apart, Settings { ..lab, join_distance: 0.7 })) == [(0, 600, 962.5)]

  limit = monitor.degrees_between(Point { x: 950.0, y: 540.0 }, Point { x: 975.0, y: 540.0 })
  expect analyzed(apart, Settings { ..lab, join_distance: limit }).fixations.size == 1
  expect analyzed(apart, Settings { ..lab, join_distance: limit - 1e-9 }).fixations.size == 2
}

test "a row of close fixations becomes one, which may be wide" {
  expect narrow_rows(analyzed(recorded(looks([945.0, 960.0, 975.0])), lab)) == [(0, 900, 960.0)]

  steps = recorded(looks([915.0, 930.0, 945.0, 960.0, 975.0, 990.0, 1005.0]))
  joined = analyzed(steps, lab)
  expect joined.fixations.map(row => (row.duration, row.center.x, row.is_wide))
    == [(2100 * ms, 960.0, true)]
  expect not joined.is_usable and joined.has_too_much_wide and not joined.has_too_much_missing

  apart = analyzed(steps, no_joining)
  expect narrow_rows(apart).size == 7 and apart.is_usable
}

test "a pair is judged by its own centers, even where the joined one would be close" {
  expect narrow_rows(analyzed(recorded([at(60, 960.0), at(20, 945.0), at(30, 970.0)]), lab))
    == [(0, 790, 960.0), (810, 290, 970.0)]
}

test "a joined fixation counts for the item of its new center" {
  samples = recorded([at(20, 790.0), at(40, 805.0)])
  apart = analyzed(samples, no_joining)
  expect narrow_rows(apart).size == 2
  expect apart.items.map(item => item.looking_time) == [0, 190 * ms, 390 * ms, 0]
  expect apart.items[2].first_look == 210 * ms
  expect apart.moves == [Move { from: 1, to: 2, count: 1 }]

  joined = analyzed(samples, lab)
  expect narrow_rows(joined) == [(0, 600, 805.0)]
  expect joined.items.map(item => item.looking_time) == [0, 0, 600 * ms, 0]
  expect joined.items[2].first_look == 0 and joined.items[1].first_look is none
  expect joined.moves.is_empty()
}

test "a glance is swallowed only if it's too short to be a fixation" {
  kept = analyzed(recorded([at(30, 500.0), at(8, 1000.0), at(30, 500.0)]), lab)
  expect narrow_rows(kept) == [(0, 290, 500.0), (310, 60, 1000.0), (390, 290, 500.0)]
  expect kept.items[1].return_count == 1
  expect narrow_rows(analyzed(recorded([at(30, 500.0), at(7, 1000.0), at(30, 500.0)]), lab))
    == [(0, 670, 500.0)]
}

test "a rest that's too short for a fixation isn't joined for being near one" {
  analysis = analyzed(recorded([at(5, 500.0), at(2, 600.0), at(30, 500.0)]), each(lab, no_joining))
  expect narrow_rows(analysis) == [(80, 290, 500.0)] and analysis.label_times.saccade == 80 * ms
}

test "a short loss between two parts is joined over, and is still missing time" {
  samples = recorded([at(30, 950.0), lost(1), at(30, 965.0)])
  (apart, joined) = (analyzed(samples, no_joining), analyzed(samples, lab))
  expect narrow_rows(apart) == [(0, 290, 950.0), (320, 290, 965.0)]
  expect narrow_rows(joined) == [(0, 610, 957.5)]
  expect apart.missing_time == 10 * ms and joined.missing_time == 10 * ms
}

test "close fixations aren't joined across a blink, until `max_gap` allows its loss" {
  cut = each("........", "________", "....5...", "____5___")
  analysis = analyzed(around(cut), lab)
  expect analysis == analyzed(around(cut), no_joining)
  expect narrow_rows(analysis).size == 2 and 0 < analysis.label_times.blink <= lab.join_time
  expect narrow_rows(analyzed(around(cut), Settings { ..lab, max_gap: 80 * ms }))
    == [(0, 480, 500.0)]
}

test "the time between joined parts is no pause, so `max_pause` doesn't keep them apart" {
  analysis = analyzed(cut_in_two, Settings { ..lab, max_pause: 0 })
  expect narrow_rows(analysis) == [(0, 620, 500.0)] and analysis.visits.size == 1
}

test "joining mends each planted look that far positions cut, and never joins two looks" {
  set_time_limit(120s)
  var reader = read_menu(each(0..5), each(16_667, 4000, 1000), noise: each(0.0, 0.02))
  for look in reader.looks {
    middle = reader.samples.times.partition_point(time => 2 * time < look.start + look.end)
    for i in middle..middle + 2 { reader.samples.xs[i] = look.point.x + 200.0 }
  }

  trial = reader.samples.trial()
  expect analyze(trial, menu, Settings {}).fixations.size > reader.looks.size

  analysis = analyze(trial, menu, Settings { join_time: 100_000 })
  expect analysis.fixations.map(row => row.region) == reader.looks.map(look => Size.of(look.item))
  for sample in reader.blinks { expect analysis.labels[sample] == :blink }
}
