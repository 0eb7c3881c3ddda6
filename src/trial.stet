// A trial as the caller passes it, and what the rules mean by its times and its missing data.
import ./screen { Point, Screen }

// The samples of one trial. All times are in microseconds, from any origin. The trial begins at its
// first sample, and each sample lasts until the next one, or until `end`.
pub data Trial {
  // When each sample was taken, in increasing order.
  times: [Int],
  // Where the eye looked, in pixels, or NaN where the tracker lost it.
  xs: [F64],
  ys: [F64],
  end: Int,
  // The tracker's usual time between samples, such as 2000 at 500 Hz.
  sample_period: Int,
  screen: Screen,
}

// This and `has_position` spell out the screen's limits. If they called the code that tests those,
// a limit could move and every claim would move with it.
pub spec fn Trial.is_well_formed(self) -> Bool {
  @times.size > 0
    and @xs.size == @times.size
    and @ys.size == @times.size
    and (every i in 0..@times.size { @times[i] < @time_at(i + 1) })
    and @end - @times[0] <= Int.max_value()
    and @sample_period > 0
    and @screen.width_px > 0
    and @screen.height_px > 0
    and 1.0 <= @screen.width_mm <= 1e6
    and 1.0 <= @screen.height_mm <= 1e6
    and 1.0 <= @screen.distance_mm <= 1e6
    and 2 * @count_short_intervals(@times.size - 1) <= @times.size - 1
}

// How many of the first `count` intervals between samples are shorter than half of `sample_period`.
pub spec fn Trial.count_short_intervals(self, count: Int) -> Int {
  opaque
  range_list(0, count).count(i => 2 * (@time_at(i + 1) - @time_at(i)) < @sample_period)
}

// When sample `i` begins. Past the last sample, that's the trial's end.
pub spec fn Trial.time_at(self, i: Int) -> Int { @times.get(i) else @end }

// Whether both of sample `i`'s coordinates are numbers, at most a whole screen past an edge.
pub spec fn Trial.has_position(self, i: Int) -> Bool {
  is_within_a_screen(@xs.get(i), F64(@screen.width_px))
    and is_within_a_screen(@ys.get(i), F64(@screen.height_px))
}

spec fn is_within_a_screen(coordinate: F64?, pixels: F64) -> Bool {
  coordinate is some(at) and -pixels <= at <= 2.0 * pixels
}

pub spec fn Trial.count_positions(self, first: Int, end: Int) -> Int {
  range_list(first, end).count(i => @has_position(i))
}

// Whether two samples have positions, and none between them has.
pub spec fn Trial.are_neighbors(self, i: Int, j: Int) -> Bool {
  i != j
    and @has_position(i)
    and @has_position(j)
    and every k in min(i, j) + 1..max(i, j) { not @has_position(k) }
}

// Whether sample `i`'s position has a neighbor, and is more than 1 degree from each that it has.
pub spec fn Trial.is_stray(self, i: Int) -> Bool {
  opaque
  (any j in 0..@times.size { @are_neighbors(i, j) }) and every j in 0..@times.size {
    if @are_neighbors(i, j) { @screen.degrees_between(@point(i), @point(j)) > 1.0 }
  }
}

// How much of sample `i`'s time has no data. If the next sample is over half a period late, the
// tracker dropped some, and all but one period is missing.
pub spec fn Trial.missing_in(self, i: Int) -> Int {
  duration = @time_at(i + 1) - @time_at(i)
  if not @has_position(i) { return duration }
  if 2 * duration > 3 * @sample_period { duration - @sample_period } else { 0 }
}

// The missing time in the first `count` samples.
pub spec fn Trial.missing_before(self, count: Int) -> Int {
  range_list(0, count).sum(i => @missing_in(i))
}

// Whether there's no data for longer than `max_gap`, from where sample `first`'s data runs out to
// the end of sample `last`.
pub spec fn Trial.is_long_loss(self, first: Int, last: Int, max_gap: Int) -> Bool {
  (every i in first + 1..=last { not @has_position(i) })
    and @missing_in(first) + @time_at(last + 1) - @time_at(first + 1) > max_gap
}

// Whether two samples are neighboring positions, with at most `max_gap` missing between them.
pub spec fn Trial.is_bridge(self, from: Int, to: Int, max_gap: Int) -> Bool {
  @has_position(from)
    and @has_position(to)
    and (every i in from + 1..to { not @has_position(i) })
    and @missing_in(from) + @time_at(to) - @time_at(from + 1) <= max_gap
}

// Whether sample `i` is in a loss that can't be bridged, because it's long or at an end of the
// trial.
pub spec fn Trial.is_lost(self, i: Int, max_gap: Int) -> Bool {
  @missing_in(i) > 0 and every from in 0..=i {
    every to in i + 1..@times.size { not @is_bridge(from, to, max_gap) }
  }
}

// Whether every position is the first sample's. The prover can't follow an arctangent, so this also
// says that the angle from that point to itself is 0, which screen.tests tries.
pub spec fn Trial.is_still(self) -> Bool {
  point = @point(0)
  @has_position(0) and @screen.degrees_between(point, point) == 0.0 and every i in 0..@times.size {
    if @has_position(i) { identical(@point(i), point) }
  }
}

pub spec fn Trial.point(self, i: Int) -> Point {
  Point { x: @xs.get(i) else F64.nan(), y: @ys.get(i) else F64.nan() }
}
