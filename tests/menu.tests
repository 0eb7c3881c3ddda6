// Checks what's reported about a menu's items, on small trials that were worked out by hand.
import ../gaze { analyze, analyze_with_items }
import ../src/attention { Item }
import ../src/regions { Region }
import ../src/settings { Settings }
import ../src/sketch { at, columns, dishes, looks, lost, ms, recorded }
import ../src/visits { Visit }
import ./helpers { analyzed, doubtful, first_looks, move }

// A visit that isn't wide, with its times in ms.
fn visit(place: Size?, rows: (Size, Size), start: Int, end: Int, time: Int) -> Visit {
  Visit {
    place,
    first_fixation: rows.0,
    end_fixation: rows.1,
    start: start * ms,
    end: end * ms,
    looking_time: time * ms,
    is_wide: false,
  }
}

// An item whose first look isn't doubtful, with its times in ms.
fn item(time: Int, fixations: Size, visits: Size, returns: Size, first: (Int, Int)?) -> Item {
  Item {
    looking_time: time * ms,
    fixation_count: fixations,
    visit_count: visits,
    return_count: returns,
    first_look: first.map(((look, _)) => look * ms),
    first_visit_time: first.map(((_, visit_time)) => visit_time * ms),
    is_first_look_doubtful: false,
  }
}

const back_and_forth = looks([200.0, 600.0, 1000.0, 200.0, 1000.0])

test "the regions of one item share a visit, whose times are on the trial's clock" {
  origin = each(0, 7000)
  analysis = analyzed(recorded(back_and_forth, start: origin * ms), items: dishes)
  expect analysis.fixations.map(row => (row.start - origin * ms, row.duration))
    == [(0, 290), (310, 280), (610, 280), (910, 280), (1210, 290)].map(
      ((start, duration)) => (start * ms, duration * ms)
    )
  expect analysis.visits == [
    visit(0, (0, 2), origin, origin + 590, 570),
    visit(1, (2, 3), origin + 610, origin + 890, 280),
    visit(0, (3, 4), origin + 910, origin + 1190, 280),
    visit(1, (4, 5), origin + 1210, origin + 1500, 290),
  ]
  expect analysis.items
    == [item(850, 3, 2, 1, (0, 570)), item(570, 2, 2, 1, (610, 280)), item(0, 0, 0, 0, none)]
  expect analysis.moves == [move(0, 1, count: 2), move(1, 0)]
}

test "with no list of items, each region is its own" {
  analysis = analyze(recorded(back_and_forth).trial(), columns, Settings {})
  expect analysis.visits == [
    visit(0, (0, 1), 0, 290, 290),
    visit(1, (1, 2), 310, 590, 280),
    visit(2, (2, 3), 610, 890, 280),
    visit(0, (3, 4), 910, 1190, 280),
    visit(2, (4, 5), 1210, 1500, 290),
  ]
  expect analysis.items.map(row => row.looking_time) == [570 * ms, 280 * ms, 570 * ms, 0]
  expect analysis.moves == [move(0, 1), move(0, 2), move(1, 2), move(2, 0)]
  expect doubtful(analysis) == []
}

test "the items may be numbered in any order" {
  analysis = analyzed(recorded(back_and_forth), items: [2, 2, 0, 1])
  expect analysis.visits.map(row => row.place) == [some(2), some(0), some(2), some(0)]
  expect analysis.items[2] == item(850, 3, 2, 1, (0, 570))
}

test "elsewhere has visits too" {
  analysis = analyzed(recorded(looks([1000.0, 1800.0, 1700.0, 1000.0, 200.0])), items: dishes)
  expect analysis.visits.map(row => row.place) == [some(1), none, some(1), some(0)]
  expect analysis.visits[1] == visit(none, (1, 3), 310, 890, 560)
  expect analysis.items
    == [item(290, 1, 1, 0, (1210, 290)), item(570, 2, 2, 1, (0, 290)), item(0, 0, 0, 0, none)]
  expect analysis.moves == [move(1, 0), move(1, none), move(none, 1)]
}

test "a visit goes on through a pause of `max_pause`" {
  analysis =
    analyzed(recorded([at(100, 200.0), lost(50), at(100, 200.0), at(30, 1000.0)]), items: dishes)
  expect analysis.visits[0] == visit(0, (0, 2), 0, 2490, 1990)
  expect analysis.items[0] == item(1990, 2, 1, 0, (0, 1990))
  expect analysis.items[1].first_look == 2510 * ms
  expect doubtful(analysis) == []
  expect analysis.visits.size == 2
  expect analysis.moves == [move(0, 1)]
}

test "a long pause ends a visit, and the next one to the same item is no return" {
  analysis =
    analyzed(recorded([at(100, 200.0), lost(51), at(100, 200.0), at(30, 1000.0)]), items: dishes)
  expect analysis.visits[..2]
    == [visit(0, (0, 1), 0, 1000, 1000), visit(0, (1, 2), 1510, 2500, 990)]
  expect analysis.items[0] == item(1990, 2, 2, 0, (0, 1000))
  expect analysis.items[1].first_look == 2520 * ms
  expect doubtful(analysis) == [1, 2]
  expect analysis.visits.size == 3
  expect analysis.moves == [move(0, 1)]
}

test "a return may come after a long pause, though a move may not" {
  analysis =
    analyzed(recorded([at(30, 200.0), at(30, 1000.0), lost(51), at(30, 200.0)]), items: dishes)
  expect analysis.items[0].return_count == 1
  expect analysis.moves == [move(0, 1)]
  expect doubtful(analysis) == [2]
}

test "a trial with no fixation is one pause" {
  analysis = analyzed(recorded([lost(51)]), items: dishes)
  expect not analysis.is_usable
  expect analysis.visits == [] and analysis.moves == []
  expect first_looks(analysis) == [none, none, none]
  expect doubtful(analysis) == [0, 1, 2]
  expect doubtful(analyzed(recorded([lost(50)]), items: dishes)) == []
}

test "a pause is all the time between two fixations, even if none of it is missing" {
  samples = recorded(looks([100.0, 300.0]))
  expect analyzed(samples, Settings { max_pause: 20 * ms }, items: dishes).visits.size == 1
  expect analyzed(samples, Settings { max_pause: 20 * ms - 1 }, items: dishes).visits.size == 2
}

test "where regions overlap, the first one's item has the visit" {
  screen = Region { left: 0.0, top: 0.0, right: 1920.0, bottom: 1080.0 }
  analysis =
    analyze_with_items(recorded(looks([600.0])).trial(), [columns[1], screen], Settings {}, [1, 0])
  expect analysis.visits == [visit(1, (0, 1), 0, 300, 300)]
  expect analysis.items == [item(0, 0, 0, 0, none), item(300, 1, 1, 0, (0, 300))]
}

test "with no regions, there's one visit, to elsewhere" {
  analysis = analyze(recorded(looks([600.0])).trial(), [], Settings {})
  expect analysis.visits == [visit(none, (0, 1), 0, 300, 300)]
  expect analysis.items == [] and analysis.moves == []
}
