// Makes up recordings of someone reading a menu, whose looks and blinks are known.
import random
import ../src/regions { Region }
import ../src/screen { Point }
import ../src/sketch { Samples, ms }

pub const pixels_per_degree = 38.0

// Six items in two columns.
pub const menu = List.filled_by(6, item => {
  (left, top) = (460.0 + 500.0 * F64(item / 3), 240.0 + 200.0 * F64(item % 3))
  Region { left, top, right: left + 500.0, bottom: top + 200.0 }
})

pub data Look { item: Int, point: Point, start: Int, end: Int }

// `noise` is the standard deviation on each axis, in degrees.
pub data Reader {
  rng: random.Rng,
  noise: F64,
  samples: Samples,
  looks: List<Look> = [],
  blinks: List<Int> = [],
}

// The tracker loses one sample in 200, and drops another.
fn Reader.record(edit self, point: Point) {
  wobble = @noise * pixels_per_degree
  match @rng.below(200) {
    0 => @samples.add(F64.nan(), F64.nan())
    1 => @samples.skip()
    else => @samples.add(point.x + wobble * @rng.normal(), point.y + wobble * @rng.normal())
  }
}

// Speeds up and slows down smoothly, as an eye does.
pub fn Reader.glide(edit self, from: Point, to: Point, duration: Int) {
  start = @samples.end
  while @samples.end < start + duration {
    t = F64(@samples.end - start) / F64(duration)
    done = t * t * (3.0 - 2.0 * t)
    @record(Point { x: from.x + done * (to.x - from.x), y: from.y + done * (to.y - from.y) })
  }
}

// A saccade takes about 21 ms, and 2.2 ms more for each degree.
pub fn Reader.jump(edit self, from: Point, to: Point) {
  degrees = (to.x - from.x).hypot(to.y - from.y) / pixels_per_degree
  @glide(from, to, (21_000.0 + 2_200.0 * degrees).to_int() else panic("points are finite"))
}

// The eyelid drags the position down before tracking is lost, and back up after it.
fn Reader.blink(edit self, from: Point, to: Point) {
  @glide(from, Point { ..from, y: from.y + 200.0 }, 30_000)
  @blinks.push(@samples.times.size)
  end = @samples.end + @rng.between(100_000, 250_000)
  while @samples.end < end { @samples.add(F64.nan(), F64.nan()) }
  @glide(Point { ..to, y: to.y + 200.0 }, to, 30_000)
}

pub fn read_menu(seed: Int, period: Int, noise: F64) -> Reader {
  var reader = Reader { rng: random.new(seed), noise, samples: Samples { period } }, item = 0
  for _ in 0..20 {
    item = (item + 1 + reader.rng.below(5)) % 6
    point = Point {
      x: menu[item].left + 100.0 + 300.0 * reader.rng.float(),
      y: menu[item].top + 80.0 + 40.0 * reader.rng.float(),
    }

    if reader.looks.last()?.point is some(from) {
      if reader.rng.chance(0.2) { reader.blink(from, point) } else { reader.jump(from, point) }
    }

    start = reader.samples.end
    reader.glide(point, point, reader.rng.between(180_000, 450_000))
    reader.looks.push(Look { item, point, start, end: reader.samples.end })
  }

  reader
}

pub type ShortLoss = Int where 1 <= it <= 66  // In milliseconds, so it's short even at 60 Hz.
pub type FarCount = Int where 1 <= it <= 12

pub fn Reader.lose(edit self, duration_ms: Int, is_dropped: Bool) {
  end = @samples.end + duration_ms * ms
  while @samples.end < end {
    if is_dropped { @samples.skip() } else { @samples.add(F64.nan(), F64.nan()) }
  }
}
