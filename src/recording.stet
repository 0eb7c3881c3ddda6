// A trial that has been checked, which is what the rest of the library works on.
import ./problem { Problem }
import ./screen { Point }
import ./trial { Trial }

pub type Recording { pub readonly trial: Trial }
  claim @trial.is_well_formed()
  claim every i in 0..=@trial.times.size { @trial.times[0] <= @trial.time_at(i) <= @trial.end }
  claim every i in 0..=@trial.times.size {
    every j in 0..i { @trial.time_at(j) < @trial.time_at(i) }
  }

pub fn Recording.new(trial: Trial) -> Recording fails Problem {
  claim succeeds == trial.is_well_formed()
  claim if succeeds { identical(result.trial, trial) }

  times = trial.times
  if trial.xs.size != times.size or trial.ys.size != times.size { fail :sizes_differ }
  if times.is_empty() { fail :no_samples }
  for i in 1..times.size {
    if times[i] <= times[i - 1] { fail :time_not_increasing(i) }
  }

  if trial.end <= times[times.size - 1] { fail :ends_too_early }
  if trial.end.checked_sub(times[0]) is none { fail :too_long }
  if trial.sample_period <= 0 { fail :bad_sample_period }
  if not trial.screen.is_valid() { fail :bad_screen }
  if not does_period_fit(trial) { fail :period_does_not_fit }
  Recording { trial }
}

// A period that's too long would hide dropped samples. One that's too short only looks like them.
fn does_period_fit(trial: Trial) -> Bool {
  require trial.times.size > 0
  claim result == (2 * trial.count_short_intervals(trial.times.size - 1) <= trial.times.size - 1)

  intervals = trial.times.size - 1
  var short = 0
  for i in 0..intervals {
    if 2 * (i128(trial.times[i + 1]) - i128(trial.times[i])) < trial.sample_period { short += 1 }
  }

  2 * short <= intervals
}

pub fn Recording.size(self) -> Size { @trial.times.size }

// Returns how long the samples in `first..end` last.
pub fn Recording.duration(self, first: Size, end: Size) -> Int {
  require first <= end <= @size()
  claim result == @trial.time_at(end) - @trial.time_at(first)

  @time_at(end) - @time_at(first)
}

pub fn Recording.time_at(self, i: Size) -> Int {
  require i <= @size()

  if i == @size() { @trial.end } else { @trial.times[i] }
}

pub fn Recording.position(self, i: Size) -> Point? {
  require i < @size()
  claim (result is not none) == @trial.has_position(i)

  point = Point { x: @trial.xs[i], y: @trial.ys[i] }
  if @trial.screen.is_plausible(point) { point } else { none }
}

// Returns the first sample after `start` that has a position, or else the number of samples.
pub fn Recording.next_position(self, start: Size) -> Size {
  require start < @size()
  claim start < result <= @size()
  claim every i in start + 1..result { not @trial.has_position(i) }
  claim result == @size() or @trial.has_position(result)

  for i in start + 1..@size() {
    if @position(i) is not none { return i }
  }

  @size()
}

// Returns the last sample before `end` that has a position, or else -1.
pub fn Recording.previous_position(self, end: Size) -> Int {
  require end <= @size()
  claim -1 <= result < end
  claim every i in result + 1..end { not @trial.has_position(i) }
  claim result == -1 or @trial.has_position(result)

  for i in reverse 0..end {
    if @position(i) is not none { return i }
  }

  -1
}

// Returns how much of sample `i`'s time has no data.
pub fn Recording.missing_in(self, i: Size) -> Int {
  require i < @size()
  claim result == @trial.missing_in(i)
  claim 0 <= result <= @trial.time_at(i + 1) - @trial.time_at(i)

  duration = @duration(i, i + 1)
  if @position(i) is none { return duration }
  delay = duration - @trial.sample_period
  if delay > @trial.sample_period / 2 { delay } else { 0 }
}

pub fn Recording.missing_time(self) -> Int {
  claim result == @trial.missing_before(@size())

  var total = 0
  for i in 0..@size() { total += @missing_in(i) }

  total
}
