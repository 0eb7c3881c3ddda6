// Checks what's reported about a menu's items, on small trials that were worked out by hand.
import ../gaze { Analysis, analyze }
import ../src/regions { Region }
import ../src/settings { Settings }
import ../src/sketch { Samples }
import ../src/visits { Visit }

const ms = 1000
const lost = F64.nan()

const columns: List<Region> = [0.0, 400.0, 800.0, 1200.0].map(left => Region {
  left,
  top: 0.0,
  right: left + 400.0,
  bottom: 1080.0,
})

// Samples at 100 Hz. Each run is a count and an x.
fn recorded(runs: [(Int, F64)], start: Int = 0) -> Samples {
  var samples = Samples { period: 10 * ms, end: start }
  for (count, x) in runs { samples.hold(count, x) }
  samples
}

// A look of 30 samples at each x.
fn looks(xs: [F64], start: Int = 0) -> Samples { recorded(xs.map(x => (30, x)), start) }

fn analyzed(samples: Samples, settings: Settings = Settings {}) -> Analysis {
  analyze(samples.trial(), columns, settings)
}

// A visit that isn't wide, with its times in ms.
fn visit(place: Size?, rows: (Size, Size), start: Int, end: Int, time: Int) -> Visit {
  Visit {
    place,
    first_fixation: rows.0,
    end_fixation: rows.1,
    start: start * ms,
    end: end * ms,
    looking_time: time * ms,
    is_wide: false,
  }
}

const back_and_forth = [200.0, 600.0, 1000.0, 200.0, 1000.0]

test "with no list of items, each region is its own" {
  analysis = analyze(looks(back_and_forth).trial(), columns, Settings {})
  expect analysis.visits == [
    visit(0, (0, 1), 0, 290, 290),
    visit(1, (1, 2), 310, 590, 280),
    visit(2, (2, 3), 610, 890, 280),
    visit(0, (3, 4), 910, 1190, 280),
    visit(2, (4, 5), 1210, 1500, 290),
  ]
}

test "a visit goes on through a pause of `max_pause`" {
  analysis = analyzed(recorded([(100, 200.0), (50, lost), (100, 200.0), (30, 1000.0)]))
  expect analysis.visits[0] == visit(0, (0, 2), 0, 2490, 1990)
  expect analysis.visits.size == 2
}

test "a long pause ends a visit" {
  analysis = analyzed(recorded([(100, 200.0), (51, lost), (100, 200.0), (30, 1000.0)]))
  expect analysis.visits[..2]
    == [visit(0, (0, 1), 0, 1000, 1000), visit(0, (1, 2), 1510, 2500, 990)]
  expect analysis.visits.size == 3
}

test "a pause is all the time between two fixations, even if none of it is missing" {
  samples = looks([100.0, 300.0])
  expect analyzed(samples, Settings { max_pause: 20 * ms }).visits.size == 1
  expect analyzed(samples, Settings { max_pause: 20 * ms - 1 }).visits.size == 2
}

test "with no regions, there's one visit, to elsewhere" {
  analysis = analyze(looks([600.0]).trial(), [], Settings {})
  expect analysis.visits == [visit(none, (0, 1), 0, 300, 300)]
}

test "a negative `max_pause` is refused" {
  samples = looks(back_and_forth)
  expect analyzed(samples, Settings { max_pause: each(-1, -ms) }) fails :bad_setting(:max_pause)
  expect analyzed(samples, Settings { max_pause: 0 }).visits.size == 5
}
