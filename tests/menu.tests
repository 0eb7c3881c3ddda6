// Checks what's reported about a menu's items, on small trials that were worked out by hand.
import ../gaze { Analysis, analyze, analyze_with_items }
import ../src/regions { Region }
import ../src/settings { Settings }
import ../src/sketch { Samples }
import ../src/trial { Trial }
import ../src/visits { Visit }

const ms = 1000
const lost = F64.nan()

const columns: List<Region> = [0.0, 400.0, 800.0, 1200.0].map(left => Region {
  left,
  top: 0.0,
  right: left + 400.0,
  bottom: 1080.0,
})

// Samples at 100 Hz. Each run is a count and an x.
fn recorded(runs: [(Int, F64)], start: Int = 0) -> Samples {
  var samples = Samples { period: 10 * ms, end: start }
  for (count, x) in runs { samples.hold(count, x) }
  samples
}

// A look of 30 samples at each x.
fn looks(xs: [F64], start: Int = 0) -> Samples { recorded(xs.map(x => (30, x)), start) }

const dishes = [0, 0, 1, 2]

fn analyzed(samples: Samples, settings: Settings = Settings {}, items: [Int] = dishes) -> Analysis {
  analyze_with_items(samples.trial(), columns, settings, items)
}

// A visit that isn't wide, with its times in ms.
fn visit(place: Size?, rows: (Size, Size), start: Int, end: Int, time: Int) -> Visit {
  Visit {
    place,
    first_fixation: rows.0,
    end_fixation: rows.1,
    start: start * ms,
    end: end * ms,
    looking_time: time * ms,
    is_wide: false,
  }
}

const back_and_forth = [200.0, 600.0, 1000.0, 200.0, 1000.0]

test "the regions of one item share a visit, whose times are on the trial's clock" {
  at = each(0, 7000)
  analysis = analyzed(looks(back_and_forth, start: at * ms))
  expect analysis.fixations.map(row => (row.start - at * ms, row.duration))
    == [(0, 290), (310, 280), (610, 280), (910, 280), (1210, 290)].map(
      ((start, duration)) => (start * ms, duration * ms)
    )
  expect analysis.visits == [
    visit(0, (0, 2), at, at + 590, 570),
    visit(1, (2, 3), at + 610, at + 890, 280),
    visit(0, (3, 4), at + 910, at + 1190, 280),
    visit(1, (4, 5), at + 1210, at + 1500, 290),
  ]
}

test "with no list of items, each region is its own" {
  analysis = analyze(looks(back_and_forth).trial(), columns, Settings {})
  expect analysis.visits == [
    visit(0, (0, 1), 0, 290, 290),
    visit(1, (1, 2), 310, 590, 280),
    visit(2, (2, 3), 610, 890, 280),
    visit(0, (3, 4), 910, 1190, 280),
    visit(2, (4, 5), 1210, 1500, 290),
  ]
}

test "the items may be numbered in any order" {
  analysis = analyzed(looks(back_and_forth), items: [2, 2, 0, 1])
  expect analysis.visits.map(row => row.place) == [some(2), some(0), some(2), some(0)]
}

test "elsewhere has visits too" {
  analysis = analyzed(looks([1000.0, 1800.0, 1700.0, 1000.0, 200.0]))
  expect analysis.visits.map(row => row.place) == [some(1), none, some(1), some(0)]
  expect analysis.visits[1] == visit(none, (1, 3), 310, 890, 560)
}

test "a visit goes on through a pause of `max_pause`" {
  analysis = analyzed(recorded([(100, 200.0), (50, lost), (100, 200.0), (30, 1000.0)]))
  expect analysis.visits[0] == visit(0, (0, 2), 0, 2490, 1990)
  expect analysis.visits.size == 2
}

test "a long pause ends a visit" {
  analysis = analyzed(recorded([(100, 200.0), (51, lost), (100, 200.0), (30, 1000.0)]))
  expect analysis.visits[..2]
    == [visit(0, (0, 1), 0, 1000, 1000), visit(0, (1, 2), 1510, 2500, 990)]
  expect analysis.visits.size == 3
}

test "a pause is all the time between two fixations, even if none of it is missing" {
  samples = looks([100.0, 300.0])
  expect analyzed(samples, Settings { max_pause: 20 * ms }).visits.size == 1
  expect analyzed(samples, Settings { max_pause: 20 * ms - 1 }).visits.size == 2
}

test "where regions overlap, the first one's item has the visit" {
  screen = Region { left: 0.0, top: 0.0, right: 1920.0, bottom: 1080.0 }
  analysis = analyze_with_items(looks([600.0]).trial(), [columns[1], screen], Settings {}, [1, 0])
  expect analysis.visits == [visit(1, (0, 1), 0, 300, 300)]
}

test "with no regions, there's one visit, to elsewhere" {
  analysis = analyze(looks([600.0]).trial(), [], Settings {})
  expect analysis.visits == [visit(none, (0, 1), 0, 300, 300)]
}

test "a negative `max_pause` is refused" {
  samples = looks(back_and_forth)
  expect analyzed(samples, Settings { max_pause: each(-1, -ms) }) fails :bad_setting(:max_pause)
  expect analyzed(samples, Settings { max_pause: 0 }).visits.size == 5
}

test "a bad list of items is refused" {
  samples = looks(back_and_forth)
  expect analyzed(samples, items: [0, 0, 1]) fails :items_wrong_size
  expect analyzed(samples, items: [0, -1, 1, 2]) fails :item_negative(1)
  expect analyzed(samples, items: [0, 0, 1, 3]) fails :item_skipped(2)
}

test "any other fault is reported before `max_pause` and the items" {
  samples = looks(back_and_forth)
  (trial, settings, items) = (samples.trial(), Settings { max_pause: -1 }, [0, 0, 1])
  slow = Trial { ..trial, sample_period: 1000 * ms }
  flat = Region { ..columns[0], bottom: 0.0 }
  expect analyze_with_items(slow, columns, settings, items) fails :period_does_not_fit
  expect analyze_with_items(trial, [flat], settings, items) fails :bad_region(0)
  expect analyzed(samples, Settings { ..settings, max_radius: -1.0 }, items) fails :bad_setting(
    :max_radius
  )
  expect analyzed(samples, settings, items) fails :bad_setting(:max_pause)
}
