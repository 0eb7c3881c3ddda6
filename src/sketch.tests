// Builds small trials for tests, from a line of text or from runs of samples.
import ./recording { Recording }
import ./regions { Region }
import ./screen { Point, Screen }
import ./trial { Trial }

pub const ms = 1000

pub const monitor = Screen {
  width_px: 1920,
  height_px: 1080,
  width_mm: 528.0,
  height_mm: 297.0,
  distance_mm: 600.0,
}

pub const halves: List<Region> =
  [0.0, 960.0].map(left => Region { left, top: 0.0, right: left + 960.0, bottom: 1080.0 })

pub const columns: List<Region> = [0.0, 400.0, 800.0, 1200.0].map(left => Region {
  left,
  top: 0.0,
  right: left + 400.0,
  bottom: 1080.0,
})

// The item of each column, if the first two are one.
pub const dishes = [0, 0, 1, 2]

pub data Samples {
  times: List<Int> = [],
  xs: List<F64> = [],
  ys: List<F64> = [],
  end: Int = 0,
  period: Int,
}

// Each character is 10 ms. A digit is a look at 100 times that x, `.` is a sample with no position,
// and `_` is a sample that the tracker dropped.
pub fn sketch(line: Str) -> Samples {
  var samples = Samples { period: 10 * ms }
  for mark in line.bytes {
    match mark {
      '_' => samples.skip()
      '.' => samples.add(F64.nan(), F64.nan())
      else => samples.add(100.0 * F64(mark - '0'), 540.0)
    }
  }

  samples
}

// Some samples at one point, or `sway` pixels to each side of it.
pub data Run { count: Int, point: Point, sway: F64 = 0.0 }

pub fn at(count: Int, x: F64, y: F64 = 540.0) -> Run { Run { count, point: Point { x, y } } }
pub fn lost(count: Int) -> Run { at(count, F64.nan()) }

// At 100 Hz, this is too fast for a rest.
pub fn wobble(count: Int, x: F64) -> Run { Run { ..at(count, x), sway: 10.0 } }

// A look of 30 samples at each x.
pub fn looks(xs: [F64]) -> List<Run> { xs.map(x => at(30, x)) }

// Samples that each lie `step` pixels to the right of the last.
pub fn drift(count: Int, from: F64, step: F64) -> List<Run> {
  List.filled_by(count, i => at(1, from + step * F64(i)))
}

// The lost samples are sent with no position, or aren't sent at all if `drops_lost`.
pub fn recorded(
  runs: [Run],
  period: Int = 10 * ms,
  start: Int = 0,
  drops_lost: Bool = false,
) -> Samples {
  var samples = Samples { period, end: start }
  for run in runs {
    for i in 0..run.count {
      if drops_lost and run.point.x.is_nan() {
        samples.skip()
      } else {
        samples.add(run.point.x + if i % 4 < 2 { -run.sway } else { run.sway }, run.point.y)
      }
    }
  }

  samples
}

// At 100 Hz: a look at column 1, a wobble over column 3, and a look at `x`.
pub fn with_wobble(before: Int, during: Int, after: Int, x: F64 = 1000.0) -> Samples {
  recorded([at(before, 500.0), wobble(during, 1400.0), at(after, x)])
}

// A test that calls this tries the lost samples both as empty ones and dropped.
pub fn sent_or_dropped(runs: [Run], period: Int = 10 * ms) -> Samples {
  recorded(runs, period, drops_lost: each(false, true))
}

// Two looks at one point, with the sketch of a cut between them.
pub fn around(cut: Str) -> Samples {
  look = "5".repeat(20)
  sketch("{look}{cut}{look}")
}

pub fn Samples.add(edit self, x: F64, y: F64) {
  @times.push(@end)
  @xs.push(x)
  @ys.push(y)
  @end += @period
}

// Adds some samples at one place, halfway down the screen. They're empty if `x` is NaN.
pub fn Samples.hold(edit self, count: Int, x: F64) {
  for _ in 0..count { @add(x, 540.0) }
}

pub fn Samples.skip(edit self) { @end += @period }

pub fn Samples.trial(self) -> Trial {
  Trial { times: @times, xs: @xs, ys: @ys, end: @end, sample_period: @period, screen: monitor }
}

pub fn Samples.recording(self) -> Recording { Recording.new(@trial()) }
