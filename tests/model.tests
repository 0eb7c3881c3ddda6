// Compares the library with a slow version that decides each sample on its own, and that calls none
// of the library's code.
import ../gaze { analyze }
import ../src/fixations { Fixation }
import ../src/labels { Label }
import ../src/noise { Noise }
import ../src/regions { Region }
import ../src/screen { Point, Screen }
import ../src/settings { Settings }
import ../src/sketch { Samples, halves, monitor }
import ../src/trial { Trial }
import ./helpers { Rate, indexes }

type Model { samples: Samples, screen: Screen, regions: List<Region>, settings: Settings }

fn Model.size(self) -> Int { @samples.times.size }
fn Model.time(self, i: Int) -> Int { @samples.times.get(i) else @samples.end }

fn Model.is_seen(self, i: Int) -> Bool {
  [(@samples.xs[i], F64(@screen.width_px)), (@samples.ys[i], F64(@screen.height_px))].all(
    ((at, pixels)) => not at.is_nan() and (at - at.clamp(0.0, pixels)).abs() <= pixels
  )
}

fn Model.seen_for(self, i: Int) -> Int {
  duration = @time(i + 1) - @time(i)
  if not @is_seen(i) {
    0
  } else if 2 * duration > 3 * @samples.period {
    @samples.period
  } else {
    duration
  }
}

fn Model.is_lost(self, i: Int) -> Bool {
  if @seen_for(i) == @time(i + 1) - @time(i) { return false }
  before = indexes(0, i + 1).last_where(k => @is_seen(k)) else return true
  after = indexes(i + 1, @size()).first_where(k => @is_seen(k)) else return true
  @time(after) - (@time(before) + @seen_for(before)) > @settings.max_gap
}

// The times from `start` up to `end`.
type Span { start: Int, end: Int }

fn Span.length(self) -> Int { @end - @start }

fn Model.losses(self) -> List<Span> {
  holes = indexes(0, @size())
    .map(i => Span { start: @time(i) + @seen_for(i), end: @time(i + 1) })
    .filter(hole => hole.length() > 0)
  starts = holes.map(hole => hole.start).filter(time => not holes.any(hole => hole.end == time))
  ends = holes.map(hole => hole.end).filter(time => not holes.any(hole => hole.start == time))
  List.filled_by(starts.size, k => Span { start: starts[k], end: ends[k] })
}

fn Model.are_linked(self, a: Span, b: Span) -> Bool {
  [a.length(), b.length(), @settings.min_fixation].all(limit => b.start - a.end < limit)
}

// The whole chain that each loss is in, if it's long.
fn Model.long_chains(self) -> List<Span> {
  losses = @losses()
  indexes(0, losses.size)
    .map(k => {
      var low = k, high = k
      while low > 0 and @are_linked(losses[low - 1], losses[low]) { low -= 1 }
      while high + 1 < losses.size and @are_linked(losses[high], losses[high + 1]) { high += 1 }
      Span { start: losses[low].start, end: losses[high].end }
    })
    .filter(chain => chain.length() > @settings.max_gap)
}

// The neighbors of `i` that are like it, with `i` itself, as a range.
fn run_around<T: Equal>(items: [T], i: Int) -> (Int, Int) {
  var first = i, end = i + 1
  while first > 0 and items[first - 1] == items[i] { first -= 1 }
  while end < items.size and items[end] == items[i] { end += 1 }
  (first, end)
}

// The `k`th of the samples in `seen`, with its neighbors if it has both.
fn around(seen: [Int], k: Int) -> [Int] {
  if 0 < k < seen.size - 1 { seen[k - 1..k + 2] } else { seen[k..k + 1] }
}

// The line of sight to the median of some samples, with a length of 1.
fn Model.sight(self, nearby: [Int]) -> List<F64> {
  (x, y) = (middle(nearby.map(i => @samples.xs[i])), middle(nearby.map(i => @samples.ys[i])))
  parts = [
    x * @screen.width_mm / F64(@screen.width_px) - @screen.width_mm / 2.0,
    y * @screen.height_mm / F64(@screen.height_px) - @screen.height_mm / 2.0,
    @screen.distance_mm,
  ]

  length = parts.sum(part => part * part).sqrt()
  parts.map(part => part / length)
}

fn distance(a: [F64], b: [F64]) -> F64 { [0, 1, 2].sum(axis => (a[axis] - b[axis]).powi(2)).sqrt() }

fn degrees_apart(a: [F64], b: [F64]) -> F64 { (2.0 * (distance(a, b) / 2.0).asin()).to_degrees() }

fn Model.window_speed(self, seen: [Int], k: Int) -> F64 {
  reach = max(1, @settings.speed_window / (2 * @samples.period))
  var low = k - reach, high = k + reach
  while low < 0 { (low, high) = (low + 1, high + 1) }
  while high >= seen.size { (low, high) = (max(low - 1, 0), high - 1) }

  tracked = indexes(seen[low], seen[high]).sum(i => @seen_for(i))
  used = around(seen, low) + around(seen, high)
  missing = indexes(used[0], used[used.size - 1]).sum(i => @time(i + 1) - @time(i) - @seen_for(i))
  start = @sight(around(seen, low))
  var others: List<List<F64>> = [@sight(around(seen, high))]
  if missing > tracked { others.push(@sight(around(seen, k))) }
  if missing > @settings.max_gap { others.push(@sight([seen[k]])) }
  degrees =
    others.map(other => degrees_apart(start, other)).max() else panic("there's at least one")
  degrees / (F64(tracked) / 1e6)
}

fn Model.speed(self, lost: [Bool], i: Int) -> F64? {
  (first, end) = run_around(lost, i)
  seen = indexes(first, end).filter(k => @is_seen(k))
  if lost[i] or seen.size < 2 { return none }

  @window_speed(seen, try seen.find_where(sample => sample >= i))
}

fn middle(values: [F64]) -> F64 {
  in_order = values.sorted()
  (in_order[(values.size - 1) / 2] + in_order[values.size / 2]) / 2.0
}

fn Model.noise(self, speeds: [F64?]) -> Noise {
  measured = indexes(0, @size()).filter(i => @is_seen(i)).filter_map(i => speeds[i])
  if measured.is_empty() {
    return Noise {
      speed_count: 0,
      median_speed: 0.0,
      spread: 0.0,
      threshold: @settings.min_threshold,
    }
  }

  typical = middle(measured)
  spread = 1.4826 * middle(measured.map(speed => (speed - typical).abs()))
  threshold = max(@settings.min_threshold, typical + @settings.noise_factor * spread)
  Noise { speed_count: measured.size, median_speed: typical, spread, threshold }
}

fn Model.is_stray(self, i: Int) -> Bool {
  before = indexes(0, i).filter(k => @is_seen(k))
  after = indexes(i + 1, @size()).filter(k => @is_seen(k))
  neighbors = before.last_items(1) + after.first_items(1)
  @is_seen(i)
    and not neighbors.is_empty()
    and neighbors.all(k => degrees_apart(@sight([i]), @sight([k])) > 1.0)
}

type State = gone | fast | slow

// Whether the position at `i` is slow, and so is the next one if there's a loss in `i`'s own time.
fn Model.rests_at(self, speeds: [F64?], threshold: F64, i: Int) -> Bool {
  needed = if @seen_for(i) < @time(i + 1) - @time(i) { 2 } else { 1 }
  positions = indexes(i, @size()).filter(k => @is_seen(k))
  positions.first_items(needed).count(k => speeds[k] is some(speed) and speed <= threshold)
    == needed
}

fn Model.missing_in(self, i: Int) -> Int { @time(i + 1) - @time(i) - @seen_for(i) }

// Whether each sample is in a rest that makes a fixation. A rest begins and ends with a position.
fn Model.fixated(self, is_slow: [Bool]) -> List<Bool> {
  List.filled_by(@size(), i => {
    (from, to) = run_around(is_slow, i)
    seen = indexes(from, to).filter(k => @is_seen(k))
    if not is_slow[i] or seen.is_empty() { return false }
    (first, end) = (seen[0], seen[seen.size - 1] + 1)
    first <= i < end
      and @time(end) - @time(first) >= @settings.min_fixation
      and (seen.size > 2 or not seen.any(k => @is_stray(k)))
  })
}

fn Model.is_on_look(self, fixated: [Bool], i: Int) -> Bool {
  before = indexes(0, i).last_where(k => @is_seen(k))
  @is_seen(i)
    and not @is_stray(i)
    and (fixated[i] or (before is some(k) and fixated[k] and @missing_in(k) > 0))
}

// Whether sample `i` is among losses that add up to over `max_gap`, between two of `on_looks`.
fn Model.is_in_broken_loss(self, on_looks: [Int], i: Int) -> Bool {
  from = on_looks.last_where(k => k <= i) else 0
  to = on_looks.first_where(k => k > i) else @size()
  holes = indexes(from, to).filter(k => @missing_in(k) > 0)
  holes.sum(k => @missing_in(k)) > @settings.max_gap and holes[0] <= i <= holes[holes.size - 1]
}

fn Model.labels(self, speeds: [F64?], threshold: F64) -> List<Label> {
  states = List.filled_by(@size(), i => {
    is_alone = @size() == 1 and not @is_lost(0)
    if speeds[i] is none {
      return if is_alone { State.fast } else { State.gone }
    }

    before = indexes(0, i + 1).last_where(k => @is_seen(k)) else panic("a speed has a position")
    after = indexes(i, @size()).first_where(k => @is_seen(k)) else panic("a speed has a position")
    if [before, after].all(k => @rests_at(speeds, threshold, k)) { State.slow } else { State.fast }
  })

  draft = @fixated(states.map(state => state == :slow))
  on_looks = indexes(0, @size()).filter(i => @is_on_look(draft, i))
  is_kept = List.filled_by(@size(), i => states[i] == :slow and not @is_in_broken_loss(on_looks, i))
  fixated = @fixated(is_kept)
  List.filled_by(@size(), i => {
    if fixated[i] { return Label.fixation }
    (first, end) = run_around(fixated, i)
    if states[first..end].has(:gone) { Label.blink } else { Label.saccade }
  })
}

fn Model.fixations(self, labels: [Label]) -> List<Fixation> {
  indexes(0, @size()).filter_map(i => {
    (first, end) = run_around(labels, i)
    if labels[i] != :fixation or i != first { return none }
    seen = indexes(first, end).filter(k => @is_seen(k))
    (x, y) = (middle(seen.map(k => @samples.xs[k])), middle(seen.map(k => @samples.ys[k])))
    center = @sight(seen)
    far = seen.filter(k => degrees_apart(center, @sight([k])) > @settings.max_radius)
    Fixation {
      first_sample: first,
      end_sample: end,
      start: @time(first),
      duration: @time(end) - @time(first),
      center: Point { x, y },
      region: @regions.find_where(box => box.left <= x < box.right and box.top <= y < box.bottom),
      is_wide: F64(far.size) > F64(seen.size) / 4.0,
    }
  })
}

// Whether over `max_gap` is missing between two parts, with no position near either to end the
// loss.
fn Model.is_away_too_long(self, a: Fixation, b: Fixation) -> Bool {
  centers = [a, b].map(row => @center_sight(row))
  returns = indexes(a.end_sample, b.first_sample).filter(i => {
    @is_seen(i)
      and not @is_stray(i)
      and centers.any(center => degrees_apart(center, @sight([i])) <= @settings.join_distance)
  })

  edges = [a.end_sample] + returns + [b.first_sample]
  indexes(1, edges.size).any(k => {
    tracked = indexes(edges[k - 1], edges[k]).sum(i => @seen_for(i))
    @time(edges[k]) - @time(edges[k - 1]) - tracked > @settings.max_gap
  })
}

fn Model.center_sight(self, row: Fixation) -> List<F64> {
  @sight(indexes(row.first_sample, row.end_sample).filter(i => @is_seen(i)))
}

fn Model.joined(self, labels: [Label]) -> List<Label> {
  parts = @fixations(labels)
  List.filled_by(@size(), i => {
    if labels[i] != :saccade { return labels[i] }
    a = parts.last_where(row => row.first_sample < i) else return Label.saccade
    b = parts.first_where(row => row.first_sample > i) else return Label.saccade
    is_close = b.start - (a.start + a.duration) <= @settings.join_time
      and degrees_apart(@center_sight(a), @center_sight(b)) <= @settings.join_distance
    if is_close and not @is_away_too_long(a, b) { Label.fixation } else { Label.saccade }
  })
}

type Count = Int where 1 <= it <= 12
type Axes = x | y | both
type Code = nan | infinity | lowest_i16 | just_too_low | just_too_high

// `glance` looks exactly a screen past the top left or bottom right corner, which is still allowed.
type Step =
  | rest(Count)
  | jump(i8, i8)
  | glance(Count, Bool)
  | lose(Count, Axes, Code)
  | drop(Count)
  | late(Count)

// What a tracker sends for no data, on an axis that has this many pixels.
table Code.value(self, pixels: F64) -> F64 {
  :nan           | _ => F64.nan()
  :infinity      | _ => F64.infinity()
  :lowest_i16    | _ => -32768.0
  :just_too_low  | _ => -pixels - 0.5
  :just_too_high | _ => 2.0 * pixels + 0.5
}

// The second has pixels that aren't square, and the third is upright.
const screens = [
  monitor,
  Screen {
    width_px: 1024,
    height_px: 768,
    width_mm: 2400.0,
    height_mm: 1350.0,
    distance_mm: 2000.0,
  },
  Screen { width_px: 750, height_px: 1334, width_mm: 58.0, height_mm: 104.0, distance_mm: 300.0 },
]

type ScreenIndex = Int where 0 <= it < 3

// Plays the steps, with a wobble that never repeats.
fn play(steps: [Step], screen: Screen, period: Int, start: Int) -> Samples {
  (width, height) = (F64(screen.width_px), F64(screen.height_px))
  var samples = Samples { period, end: start }, x = width / 2.0, y = height / 2.0
  for step in steps {
    match step {
      :rest(count) => for _ in 0..count {
        phase = F64(samples.times.size).powi(2)
        samples.add(x + 3.0 * phase.sin(), y + 3.0 * (1.7 * phase).cos())
      }
      :jump(to_x, to_y) => {
        (x, y) = (width * (0.5 + F64(to_x) / 240.0), height * (0.5 + F64(to_y) / 216.0))
      }
      :glance(count, is_low) => for _ in 0..count {
        screens_away = if is_low { -1.0 } else { 2.0 }
        samples.add(screens_away * width, screens_away * height)
      }
      :lose(count, axes, code) => for _ in 0..count {
        samples.add(
          if axes == :y { x } else { code.value(width) },
          if axes == :x { y } else { code.value(height) },
        )
      }
      :drop(count) => for _ in 0..count { samples.skip() }
      :late(tenths) => samples.end += period * tenths / 10
    }
  }

  samples
}

// A region's edges are at quarters of the screen, so regions often touch or overlap.
type Quarter = Int where 0 <= it <= 3
type Patch { left: Quarter, top: Quarter, wider: Quarter, taller: Quarter }

fn Patch.on(self, screen: Screen) -> Region {
  (across, down) = (F64(screen.width_px) / 4.0, F64(screen.height_px) / 4.0)
  Region {
    left: across * F64(@left),
    top: down * F64(@top),
    right: across * F64(@left + 1 + @wider),
    bottom: down * F64(@top + 1 + @taller),
  }
}

type Percent = Int where 0 <= it <= 100

type Choices {
  shortest: Count,
  gap: Count,
  window: Count,
  missing: Percent,
  factor: Count,
  lowest: u8,
  radius: Count,
  join_time: Count,
  join_distance: Count,
  saccade: Count,
}

fn Choices.settings(self, period: Int) -> Settings {
  Settings {
    min_fixation: period * (@shortest - 1),
    max_gap: period * (@gap - 1),
    max_missing_percent: @missing,
    speed_window: period * @window / 2,
    noise_factor: 0.75 * F64(@factor - 1),
    min_threshold: F64(@lowest),
    max_radius: 0.01 * F64(@radius - 1).powi(3),
    join_time: period * 2 * @join_time,
    join_distance: 0.02 * F64(@join_distance - 1).powi(2),
    max_saccade: period * (@saccade - 1),
  }
}

test "the library agrees with the model" (
  steps: List<Step>,
  screen_index: ScreenIndex,
  rate: Rate,
  start: i32,
  patches: List<Patch>,
  choices: Choices,
) {
  screen = screens[screen_index]
  samples = play(steps, screen, rate.period, start)
  trial = Trial { ..samples.trial(), screen }
  regions = patches.map(patch => patch.on(screen))
  drawn = choices.settings(rate.period)
  settings = Settings { ..drawn, join_time: each(0, drawn.join_time) }
  if samples.times.is_empty() {
    expect analyze(trial, regions, settings) fails :no_samples
    return
  }

  expect_agreement(Model { samples, screen, regions, settings })
}

// What may cut a look, and where the eye is after it.
type Cut { steps: List<Step>, across: Quarter }

// The steps above seldom leave two fixations close together.
test "the library agrees with the model on looks that were cut" (
  cuts: List<Cut>,
  screen_index: ScreenIndex,
  rate: Rate,
  choices: Choices,
) {
  var steps: List<Step> = [:rest(12), :rest(12)]
  for cut in cuts.first_items(5) {
    steps.extend(cut.steps.first_items(5))
    steps.extend([:jump(i8(cut.across), 0), :rest(12), :rest(12)])
  }

  screen = screens[screen_index]
  expect_agreement(Model {
    samples: play(steps, screen, rate.period, 0),
    screen,
    regions: halves,
    settings: choices.settings(rate.period),
  })
}

fn expect_agreement(model: Model) {
  (samples, regions, settings) = (model.samples, model.regions, model.settings)
  analysis = analyze(Trial { ..samples.trial(), screen: model.screen }, regions, settings)
  chains = model.long_chains()
  lost = List.filled_by(model.size(), i => {
    model.is_lost(i)
      or chains.any(chain => chain.start < model.time(i + 1) and model.time(i) < chain.end)
  })

  speeds = List.filled_by(model.size(), i => model.speed(lost, i))
  noise = model.noise(speeds)
  expect analysis.noise.speed_count == noise.speed_count
  expect analysis.noise.median_speed.is_near(noise.median_speed, 1e-6)
  expect analysis.noise.spread.is_near(noise.spread, 1e-6)
  expect analysis.noise.threshold.is_near(noise.threshold, 1e-6)

  labels = model.joined(model.labels(speeds, noise.threshold))
  rows = model.fixations(labels)
  expect analysis.labels == labels
  expect analysis.fixations == rows

  time_by_region =
    indexes(0, regions.size).map(i => rows.filter(row => row.region == i).sum(row => row.duration))
  expect analysis.looking_times.by_region == time_by_region

  length = samples.end - samples.times[0]
  missing = length - indexes(0, model.size()).sum(i => model.seen_for(i))
  expect analysis.missing_time == missing

  is_complete = 100 * missing <= settings.max_missing_percent * length
  (wide, narrow) = (rows.filter(row => row.is_wide), rows.filter(row => not row.is_wide))
  is_steady = 3 * wide.sum(row => row.duration) <= narrow.sum(row => row.duration)
  expect analysis.has_too_much_missing != is_complete and analysis.has_too_much_wide != is_steady

  in_long_saccades = indexes(0, model.size()).sum(i => {
    (first, end) = run_around(labels, i)
    is_long = labels[i] == :saccade and model.time(end) - model.time(first) > settings.max_saccade
    if is_long { model.time(i + 1) - model.time(i) } else { 0 }
  })

  has_its_looks = 100 * in_long_saccades <= 5 * length
  expect analysis.long_saccade_time == in_long_saccades
  expect analysis.has_too_much_long_saccade != has_its_looks
  expect analysis.has_no_fixation != labels.has(:fixation)
  expect analysis.is_usable
    == (is_complete and is_steady and has_its_looks and labels.has(:fixation))
}
