// Makes up recordings of someone reading a menu, and checks that what was planted is found.
import random
import ../gaze { analyze }
import ../src/regions { Region }
import ../src/screen { Point }
import ../src/settings { Settings }
import ../src/sketch { Samples, ms }

const pixels_per_degree = 38.0

// Six items in two columns.
const menu = List.filled_by(6, item => {
  (left, top) = (460.0 + 500.0 * F64(item / 3), 240.0 + 200.0 * F64(item % 3))
  Region { left, top, right: left + 500.0, bottom: top + 200.0 }
})

type Look { item: Int, point: Point, start: Int, end: Int }

// `noise` is the standard deviation on each axis, in degrees.
type Reader {
  rng: random.Rng,
  noise: F64,
  samples: Samples,
  looks: List<Look> = [],
  blinks: List<Int> = [],
}

// The tracker loses one sample in 200, and drops another.
fn Reader.record(edit self, point: Point) {
  wobble = @noise * pixels_per_degree
  match @rng.below(200) {
    0 => @samples.add(F64.nan(), F64.nan())
    1 => @samples.skip()
    else => @samples.add(point.x + wobble * @rng.normal(), point.y + wobble * @rng.normal())
  }
}

// Speeds up and slows down smoothly, as an eye does.
fn Reader.glide(edit self, from: Point, to: Point, duration: Int) {
  start = @samples.end
  while @samples.end < start + duration {
    t = F64(@samples.end - start) / F64(duration)
    done = t * t * (3.0 - 2.0 * t)
    @record(Point { x: from.x + done * (to.x - from.x), y: from.y + done * (to.y - from.y) })
  }
}

// A saccade takes about 21 ms, and 2.2 ms more for each degree.
fn Reader.jump(edit self, from: Point, to: Point) {
  degrees = (to.x - from.x).hypot(to.y - from.y) / pixels_per_degree
  @glide(from, to, (21_000.0 + 2_200.0 * degrees).to_int() else panic("points are finite"))
}

// The eyelid drags the position down before tracking is lost, and back up after it.
fn Reader.blink(edit self, from: Point, to: Point) {
  @glide(from, Point { ..from, y: from.y + 200.0 }, 30_000)
  @blinks.push(@samples.times.size)
  end = @samples.end + @rng.between(100_000, 250_000)
  while @samples.end < end { @samples.add(F64.nan(), F64.nan()) }
  @glide(Point { ..to, y: to.y + 200.0 }, to, 30_000)
}

fn read_menu(seed: Int, period: Int, noise: F64) -> Reader {
  var reader = Reader { rng: random.new(seed), noise, samples: Samples { period } }, item = 0
  for _ in 0..20 {
    item = (item + 1 + reader.rng.below(5)) % 6
    point = Point {
      x: menu[item].left + 100.0 + 300.0 * reader.rng.float(),
      y: menu[item].top + 80.0 + 40.0 * reader.rng.float(),
    }

    if reader.looks.last()?.point is some(from) {
      if reader.rng.chance(0.2) { reader.blink(from, point) } else { reader.jump(from, point) }
    }

    start = reader.samples.end
    reader.glide(point, point, reader.rng.between(180_000, 450_000))
    reader.looks.push(Look { item, point, start, end: reader.samples.end })
  }

  reader
}

test "each planted fixation and blink is found, at any sample rate and noise" {
  set_time_limit(120s)
  period = each(16_667, 4000, 2000, 1000)
  reader = read_menu(each(0..5), period, noise: each(0.0, 0.02, 0.1))
  analysis = analyze(reader.samples.trial(), menu, Settings {})
  expect analysis.is_usable and analysis.fixations.size == reader.looks.size

  // The window blurs an edge by half its width, and a sample there may have been lost.
  blur = 10_000 + 3 * period
  for i, look in reader.looks {
    row = analysis.fixations[i]
    expect row.region == look.item
    expect (row.center.x - look.point.x).hypot(row.center.y - look.point.y)
      < 0.15 * pixels_per_degree
    expect (row.start - look.start).abs() <= blur
    expect (row.start + row.duration - look.end).abs() <= blur
  }

  for sample in reader.blinks { expect analysis.labels[sample] == :blink }
}

test "joining mends each planted look that strays cut, and never joins two looks" {
  set_time_limit(120s)
  var reader = read_menu(each(0..5), each(16_667, 4000, 1000), noise: each(0.0, 0.02))
  for look in reader.looks {
    middle = reader.samples.times.partition_point(time => 2 * time < look.start + look.end)
    for i in middle..middle + 2 { reader.samples.xs[i] = look.point.x + 200.0 }
  }

  trial = reader.samples.trial()
  expect analyze(trial, menu, Settings {}).fixations.size > reader.looks.size

  analysis = analyze(trial, menu, Settings { join_time: 100_000 })
  expect analysis.fixations.map(row => row.region) == reader.looks.map(look => Size.of(look.item))
  for sample in reader.blinks { expect analysis.labels[sample] == :blink }
}

test "a jump of ten times the noise separates two fixations" {
  var reader = Reader {
    rng: random.new(each(0..5)),
    noise: each(0.1, 0.4),
    samples: Samples { period: each(16_667, 4000, 2000, 1000) },
  }

  from = Point { x: 960.0, y: 540.0 }
  to = Point { ..from, y: from.y + 10.0 * reader.noise * pixels_per_degree }
  reader.glide(from, from, 300_000)
  reader.jump(from, to)
  reader.glide(to, to, 300_000)
  expect analyze(reader.samples.trial(), [], Settings {}).fixations.size == 2
}

type ShortLoss = Int where 1 <= it <= 66  // In milliseconds, so it's short even at 60 Hz.
type StrayCount = Int where 1 <= it <= 12

table Side | y: F64 {
  above    | -200.0
  below    | 800.0
}

fn Reader.lose(edit self, duration_ms: Int, is_dropped: Bool) {
  end = @samples.end + duration_ms * ms
  while @samples.end < end {
    if is_dropped { @samples.skip() } else { @samples.add(F64.nan(), F64.nan()) }
  }
}

test "no fixation bridges a long loss that's broken only by positions far away" (
  first_loss: ShortLoss,
  breaks: List<(StrayCount, Side, ShortLoss)>,
  is_dropped: Bool,
) {
  period = each(16_667, 10_000, 4000, 1000)
  most_strays = each(1, 12)  // Lone ones are the hardest to notice, and would seldom be drawn.
  var reader = Reader { rng: random.new(1), noise: 0.02, samples: Samples { period } }
  point = Point { x: 700.0, y: 300.0 }
  reader.glide(point, point, 1_000_000)

  left = reader.samples.end
  reader.lose(first_loss, is_dropped)
  var lost_ms: Int = first_loss
  for (count, side, loss) in breaks.first_items(3) {
    for _ in 0..min(count, most_strays) { reader.samples.add(700.0, side.y) }
    reader.lose(loss, is_dropped)
    lost_ms += loss
  }

  returned = reader.samples.end
  reader.glide(point, point, 1_000_000)

  settings = Settings { join_time: each(0, 100_000, 1_000_000) }
  rows = analyze(reader.samples.trial(), menu, settings).fixations.filter(row => row.region == 0)
  if breaks.is_empty() { expect rows.size == 1 }
  if lost_ms > 75 {
    expect rows.size == 2
    expect rows[0].start + rows[0].duration <= left and rows[1].start >= returned
  }
}

test "no fixation holds a jump that's beside a short loss" (
  before: ShortLoss?,
  strays: StrayCount,
  after: ShortLoss?,
  is_dropped: Bool,
) {
  period = each(16_667, 4000, 2000, 1000)
  var reader = Reader { rng: random.new(1), noise: 0.02, samples: Samples { period } }
  point = Point { x: 700.0, y: 300.0 }
  reader.glide(point, point, 1_000_000)
  reader.lose(before else 0, is_dropped)

  // There are at least two, since a fixation may hold a lone stray.
  for _ in 0..=strays { reader.samples.add(700.0, 800.0) }
  reader.lose(after else 0, is_dropped)
  reader.glide(point, point, 1_000_000)

  rows = analyze(reader.samples.trial(), menu, Settings {}).fixations
  expect rows.size >= 2
  for row in rows {
    ys = reader.samples.ys[row.first_sample..row.end_sample]
    expect ys.all(y => y.is_nan() or (y - row.center.y).abs() < pixels_per_degree)
  }
}

fn threshold_for(noise: F64) -> F64 {
  analyze(read_menu(1, 2000, noise).samples.trial(), menu, Settings {}).noise.threshold
}

test "the threshold grows in step with the noise" {
  expect (threshold_for(0.1) / threshold_for(0.05)).is_near(2.0, 0.1)
}

test "a noisy trial falls apart under a quiet trial's threshold" {
  fixed = Settings { noise_factor: 0.0, min_threshold: threshold_for(0.02) }
  noisy = read_menu(1, 2000, 0.3).samples
  expect analyze(noisy.trial(), menu, Settings {}).fixations.size == 20

  analysis = analyze(noisy.trial(), menu, fixed)
  expect analysis.label_times.fixation < analysis.length / 10
}
