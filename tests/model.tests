// Compares the library with a slow version that decides each sample on its own, and that calls none
// of the library's code.
import ../gaze { analyze }
import ../src/labels { Label }
import ../src/settings { Settings }
import ../src/sketch { Samples, monitor }

type Model { samples: Samples, settings: Settings }

fn Model.size(self) -> Int { @samples.times.size }
fn Model.time(self, i: Int) -> Int { @samples.times.get(i) else @samples.end }
fn Model.is_seen(self, i: Int) -> Bool { not @samples.xs[i].is_nan() }

fn Model.seen_for(self, i: Int) -> Int {
  duration = @time(i + 1) - @time(i)
  if not @is_seen(i) {
    0
  } else if 2 * duration > 3 * @samples.period {
    @samples.period
  } else {
    duration
  }
}

fn Model.is_lost(self, i: Int) -> Bool {
  if @seen_for(i) == @time(i + 1) - @time(i) { return false }
  before = indexes(0, i + 1).last_where(k => @is_seen(k)) else return true
  after = indexes(i + 1, @size()).first_where(k => @is_seen(k)) else return true
  @time(after) - (@time(before) + @seen_for(before)) > @settings.max_gap
}

fn indexes(first: Int, end: Int) -> List<Int> { List.filled_by(end - first, i => first + i) }

// The neighbors of `i` that are like it, with `i` itself, as a range.
fn run_around<T: Equal>(items: [T], i: Int) -> (Int, Int) {
  var first = i, end = i + 1
  while first > 0 and items[first - 1] == items[i] { first -= 1 }
  while end < items.size and items[end] == items[i] { end += 1 }
  (first, end)
}

// The line of sight at the `k`th of the samples in `seen`, with a length of 1.
fn Model.sight(self, seen: [Int], k: Int) -> List<F64> {
  nearby = if 0 < k < seen.size - 1 { seen[k - 1..k + 2] } else { seen[k..k + 1] }
  (x, y) = (middle(nearby.map(i => @samples.xs[i])), middle(nearby.map(i => @samples.ys[i])))
  pixel_mm = monitor.width_mm / F64(monitor.width_px)
  parts = [(x - 960.0) * pixel_mm, (y - 540.0) * pixel_mm, monitor.distance_mm]
  length = parts.sum(part => part * part).sqrt()
  parts.map(part => part / length)
}

fn Model.window_speed(self, seen: [Int], k: Int) -> F64 {
  reach = max(1, @settings.speed_window / (2 * @samples.period))
  var low = k - reach, high = k + reach
  while low < 0 { (low, high) = (low + 1, high + 1) }
  while high >= seen.size { (low, high) = (max(low - 1, 0), high - 1) }

  (a, b) = (@sight(seen, low), @sight(seen, high))
  chord = [0, 1, 2].sum(axis => (a[axis] - b[axis]).powi(2)).sqrt()
  seconds = F64(indexes(seen[low], seen[high]).sum(i => @seen_for(i))) / 1e6
  (2.0 * (chord / 2.0).asin()).to_degrees() / seconds
}

fn Model.speed(self, lost: [Bool], i: Int) -> F64? {
  (first, end) = run_around(lost, i)
  seen = indexes(first, end).filter(k => @is_seen(k))
  if lost[i] or seen.size < 2 { return none }

  @window_speed(seen, try seen.find_where(sample => sample >= i))
}

fn middle(values: [F64]) -> F64 {
  in_order = values.sorted()
  (in_order[(values.size - 1) / 2] + in_order[values.size / 2]) / 2.0
}

fn Model.threshold(self, speeds: [F64?]) -> F64 {
  measured = indexes(0, @size()).filter(i => @is_seen(i)).filter_map(i => speeds[i])
  if measured.is_empty() { return @settings.min_threshold }
  typical = middle(measured)
  spread = 1.4826 * middle(measured.map(speed => (speed - typical).abs()))
  max(@settings.min_threshold, typical + @settings.noise_factor * spread)
}

type State = gone | fast | slow

fn Model.labels(self, speeds: [F64?], threshold: F64) -> List<Label> {
  states = List.filled_by(@size(), i => {
    speed = speeds[i] else return State.gone
    before = indexes(0, i + 1).last_where(k => @is_seen(k)) else panic("a speed has a position")
    was_slow = speeds[before] is some(earlier) and earlier <= threshold
    if was_slow and speed <= threshold { State.slow } else { State.fast }
  })

  List.filled_by(@size(), i => {
    (first, end) = run_around(states, i)
    if states[i] == :slow and @time(end) - @time(first) >= @settings.min_fixation {
      return Label.fixation
    }

    if states[max(first - 1, 0)..min(end + 1, @size())].has(:gone) {
      Label.blink
    } else {
      Label.saccade
    }
  })
}

type Count = Int where 1 <= it <= 12
type Step = rest(Count) | jump(i8, i8) | lose(Count) | drop(Count) | late(Count)

// Plays the steps at 100 Hz, with a wobble that never repeats.
fn play(steps: [Step]) -> Samples {
  var samples = Samples { period: 10_000 }, x = 960.0, y = 540.0
  for step in steps {
    match step {
      :rest(count) => for _ in 0..count {
        phase = F64(samples.times.size).powi(2)
        samples.add(x + 3.0 * phase.sin(), y + 3.0 * (1.7 * phase).cos())
      }
      :jump(to_x, to_y) => (x, y) = (960.0 + 8.0 * F64(to_x), 540.0 + 5.0 * F64(to_y))
      :lose(count) => for _ in 0..count { samples.add(F64.nan(), F64.nan()) }
      :drop(count) => for _ in 0..count { samples.skip() }
      :late(ms) => samples.end += 1000 * ms
    }
  }

  samples
}

test "the library agrees with the model" (
  steps: List<Step>,
  shortest: Count,
  gap: Count,
  window: Count,
) {
  samples = play(steps)
  settings = Settings {
    min_fixation: 10_000 * (shortest - 1),
    max_gap: 10_000 * (gap - 1),
    speed_window: 5_000 * window,
  }

  if samples.times.is_empty() {
    expect analyze(samples.trial(), [], settings) fails :no_samples
    return
  }

  analysis = analyze(samples.trial(), [], settings)
  model = Model { samples, settings }
  lost = List.filled_by(model.size(), i => model.is_lost(i))
  speeds = List.filled_by(model.size(), i => model.speed(lost, i))
  threshold = model.threshold(speeds)
  expect analysis.noise.threshold.is_near(threshold, 1e-6)
  expect analysis.labels == model.labels(speeds, threshold)

  for row in analysis.fixations {
    seen = indexes(row.first_sample, row.end_sample).filter(i => model.is_seen(i))
    expect row.center.x == middle(seen.map(i => samples.xs[i]))
    expect row.center.y == middle(seen.map(i => samples.ys[i]))
  }
}
