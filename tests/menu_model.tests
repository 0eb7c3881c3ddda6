// Compares the visits, items and moves with a slow version that starts from the library's labels
// and fixation table, which model.tests checks, and calls none of the library's other code.
import ../gaze { Analysis, analyze, analyze_with_items }
import ../src/attention { Item }
import ../src/fixations { Fixation }
import ../src/labels { Label }
import ../src/moves { Move }
import ../src/regions { Region }
import ../src/settings { Settings }
import ../src/sketch { Samples }
import ../src/visits { Visit }
import ./helpers { indexes }

type Model {
  samples: Samples,
  labels: List<Label>,
  rows: List<Fixation>,
  items: List<Int>,
  max_pause: Int,
  max_saccade: Int,
}

fn Model.time(self, i: Int) -> Int { @samples.times.get(i) else @samples.end }

fn Model.place(self, k: Int) -> Size? { @items[try @rows[k].region] }

// The samples that have just `k` fixations before them, and are in none.
fn Model.pause(self, k: Int) -> List<Int> {
  indexes(0, @samples.times.size).filter(
    i => @rows.count(row => row.first_sample <= i) == k
      and @rows.count(row => row.end_sample <= i) == k
  )
}

fn Model.duration(self, samples: [Int]) -> Int { samples.sum(i => @time(i + 1) - @time(i)) }

fn Model.is_pause_long(self, k: Int) -> Bool { @duration(@pause(k)) > @max_pause }

fn Model.is_saccade_long(self, k: Int) -> Bool {
  @duration(@pause(k).filter(i => @labels[i] == :saccade)) > @max_saccade
}

fn Model.visits(self) -> List<Visit> {
  edges = indexes(0, @rows.size + 1)
    .filter(k => k == 0 or k == @rows.size or @place(k) != @place(k - 1) or @is_pause_long(k))

  indexes(1, edges.size).map(v => {
    (first, end) = (edges[v - 1], edges[v])
    rows = @rows[first..end]
    Visit {
      place: @place(end - 1),
      first_fixation: first,
      end_fixation: end,
      start: @time(@rows[first].first_sample),
      end: @time(@rows[end - 1].end_sample),
      looking_time: rows.sum(row => @time(row.end_sample) - @time(row.first_sample)),
      is_wide: rows.count(row => row.is_wide) > 0,
    }
  })
}

fn Model.item(self, visits: [Visit], item: Int) -> Item {
  rows = indexes(0, @rows.size).filter(k => @place(k) == item)
  own = indexes(0, visits.size).filter(v => visits[v].place == item)
  reach = rows.first() else @rows.size
  Item {
    looking_time: rows.sum(k => @rows[k].duration),
    fixation_count: rows.size,
    visit_count: own.size,
    return_count: own.count(v => v != own[0] and not own.has(v - 1)),
    first_look: rows.first().map(k => @rows[k].start - @time(0)),
    first_visit_time: own.first().map(v => visits[v].looking_time),
    is_first_look_doubtful: indexes(0, reach + 1).any(k => @is_pause_long(k) or @is_saccade_long(k))
      or @rows.first_items(reach + 1).any(row => row.is_wide),
  }
}

// Tries every pair of places, in the order that they're to be listed.
fn Model.moves(self, item_count: Int) -> List<Move> {
  places: List<Size?> =
    List.filled_by(item_count + 1, i => if i < item_count { Size.of(i) } else { none })
  crossings = indexes(1, max(1, @rows.size)).filter(k => not @is_pause_long(k))
  places
    .flat_map(from => places.map(to => Move {
      from,
      to,
      count: crossings.count(k => @place(k - 1) == from and @place(k) == to),
    }))
    .filter(move => move.from != move.to and move.count > 0)
}

type Count = Int where 1 <= it <= 8

// The regions are the first few of five columns, so the rest are elsewhere.
type Column = Int where 0 <= it <= 4

// Regions that have the same name are one item, and the items are numbered in order of name.
type Name = Int where 0 <= it <= 3

fn numbered(names: [Name]) -> List<Int> {
  names.map(name => indexes(0, name).count(lower => names.any(other => other == lower)))
}

// A `look` may be too short for a fixation, and a `drift` makes a wide one.
type Step = look(Column, Count) | rest(Column) | drift(Column) | lose(Count) | drop(Count)

fn play(steps: [Step], start: Int) -> Samples {
  var samples = Samples { period: 20_000, end: start }
  samples.hold(1, 100.0)
  for step in steps {
    match step {
      :look(column, count) => samples.hold(count, 300.0 * F64(column) + 250.0)
      :rest(column) => samples.hold(6, 300.0 * F64(column) + 100.0)
      :drift(column) => for i in 0..10 { samples.hold(1, 300.0 * F64(column) + 20.0 * F64(i)) }
      :lose(count) => samples.hold(count, F64.nan())
      :drop(count) => for _ in 0..count { samples.skip() }
    }
  }

  samples
}

fn columns(count: Int) -> List<Region> {
  indexes(0, count)
    .map(i => Region { left: 300.0 * F64(i), top: 0.0, right: 300.0 * F64(i + 1), bottom: 1080.0 })
}

// The threshold is fixed, so that a drift is always under it and a jump between columns is over it.
const base = Settings { noise_factor: 0.0, min_threshold: 35.0 }

// `max_pause` and `max_saccade` are whole numbers of samples, so pauses often equal them.
type PauseLimit = Int where 0 <= it <= 12

test "the library agrees with the model" (
  steps: List<Step>,
  start: i32,
  names: List<Name>,
  has_items: Bool,
  limit: PauseLimit,
  saccade_limit: PauseLimit,
) {
  samples = play(steps, start)
  regions = columns(names.size % 6)
  items = if has_items { numbered(names[..regions.size]) } else { indexes(0, regions.size) }
  (max_pause, max_saccade) = (limit * samples.period, saccade_limit * samples.period)
  analysis = analyze_with_items(
    samples.trial(),
    regions,
    Settings { ..base, max_pause, max_saccade },
    if has_items { items[..] } else { [] },
  )

  model = Model {
    samples,
    labels: analysis.labels,
    rows: analysis.fixations,
    items,
    max_pause,
    max_saccade,
  }

  (visits, item_count) = (model.visits(), Set.of(items).size)
  expect analysis.visits == visits
  expect analysis.items == indexes(0, item_count).map(item => model.item(visits, item))
  expect analysis.moves == model.moves(item_count)

  // Neither the items nor `max_pause` changes any other answer.
  plain = analyze(samples.trial(), regions, Settings { ..base, max_saccade })
  expect plain
    == Analysis { ..analysis, visits: plain.visits, items: plain.items, moves: plain.moves }
}
