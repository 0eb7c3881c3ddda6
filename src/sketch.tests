// Builds small trials for tests from a line of text, with a character for each 10 ms.
import ./recording { Recording }
import ./regions { Region }
import ./screen { Screen }
import ./trial { Trial }

pub const monitor = Screen {
  width_px: 1920,
  height_px: 1080,
  width_mm: 528.0,
  height_mm: 297.0,
  distance_mm: 600.0,
}

pub const halves: List<Region> =
  [0.0, 960.0].map(left => Region { left, top: 0.0, right: left + 960.0, bottom: 1080.0 })

pub const columns: List<Region> = [0.0, 400.0, 800.0, 1200.0].map(left => Region {
  left,
  top: 0.0,
  right: left + 400.0,
  bottom: 1080.0,
})

pub data Samples {
  times: List<Int> = [],
  xs: List<F64> = [],
  ys: List<F64> = [],
  end: Int = 0,
  period: Int,
}

// A digit is a look at 100 times that x, `.` is a sample with no position, and `_` is a sample that
// the tracker dropped.
pub fn sketch(line: Str) -> Samples {
  var samples = Samples { period: 10_000 }
  for mark in line.bytes {
    match mark {
      '_' => samples.skip()
      '.' => samples.add(F64.nan(), F64.nan())
      else => samples.add(100.0 * F64(mark - '0'), 540.0)
    }
  }

  samples
}

pub fn Samples.add(edit self, x: F64, y: F64) {
  @times.push(@end)
  @xs.push(x)
  @ys.push(y)
  @end += @period
}

// Adds some samples at one place, halfway down the screen. They're empty if `x` is NaN.
pub fn Samples.hold(edit self, count: Int, x: F64) {
  for _ in 0..count { @add(x, 540.0) }
}

// Adds some samples that shake 10 px to each side of `x`, which at 100 Hz is too fast for a rest.
pub fn Samples.wobble(edit self, count: Int, x: F64) {
  for i in 0..count {
    @hold(1, if i % 4 < 2 { x - 10.0 } else { x + 10.0 })
  }
}

pub fn Samples.skip(edit self) { @end += @period }

pub fn Samples.trial(self) -> Trial {
  Trial { times: @times, xs: @xs, ys: @ys, end: @end, sample_period: @period, screen: monitor }
}

pub fn Samples.recording(self) -> Recording { Recording.new(@trial()) }
