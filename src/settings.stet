import ./problem { Problem }

// The lab's choices. Start from `default_settings`. Times are in microseconds. No setting may be
// negative, infinite or NaN.
pub data Settings {
  // The shortest rest that counts as a fixation.
  min_fixation: Int = 60_000,
  // The longest loss of tracking, or chain of losses, that a fixation may bridge.
  max_gap: Int = 75_000,
  // A trial that's missing more than this share of its time is unusable. From 0 to 100.
  max_missing_percent: Int = 25,
  // The time that each speed is measured over. A wider one has less noise, but blurs the jumps.
  // It's rounded down to an even number of sample periods, and is at least two.
  speed_window: Int = 20_000,
  // How many spreads above the median speed the threshold is.
  noise_factor: F64 = 6.0,
  // The lowest that the threshold may be, in degrees per second.
  min_threshold: F64 = 10.0,
  // A fixation is wide if over a quarter of its positions are further than this from its center, in
  // degrees.
  max_radius: F64 = 1.0,
  // The longest time between two fixations that a visit or a move may span.
  max_pause: Int = 500_000,
  // Two neighboring fixations are joined if at most this much time lies between them, and their
  // centers are at most `join_distance` degrees apart, but never across a long loss. With a
  // `join_time` of 0, none are.
  join_time: Int = 0,
  join_distance: F64 = 0.5,
  // A saccade that lasts longer than this is long, and may be a look that noise hid.
  max_saccade: Int = 150_000,
}

pub spec fn Settings.are_in_range(self) -> Bool {
  @min_fixation >= 0
    and @max_gap >= 0
    and 0 <= @max_missing_percent <= 100
    and @speed_window >= 0
    and @max_pause >= 0
    and @join_time >= 0
    and @max_saccade >= 0
    and [@noise_factor, @min_threshold, @max_radius, @join_distance].all(
      number => number.is_finite() and number >= 0.0
    )
}

// There are two checks, since a fault in the regions or the trial is reported after any other
// setting's, and before that of `max_pause`.
pub fn Settings.check_all_but_max_pause(self) fails Problem {
  claim succeeds == Settings { ..self, max_pause: 0 }.are_in_range()

  if @min_fixation < 0 { fail :bad_setting(:min_fixation) }
  if @max_gap < 0 { fail :bad_setting(:max_gap) }
  if not 0 <= @max_missing_percent <= 100 { fail :bad_setting(:max_missing_percent) }
  if @speed_window < 0 { fail :bad_setting(:speed_window) }
  if not is_amount(@noise_factor) { fail :bad_setting(:noise_factor) }
  if not is_amount(@min_threshold) { fail :bad_setting(:min_threshold) }
  if not is_amount(@max_radius) { fail :bad_setting(:max_radius) }
  if @join_time < 0 { fail :bad_setting(:join_time) }
  if not is_amount(@join_distance) { fail :bad_setting(:join_distance) }
  if @max_saccade < 0 { fail :bad_setting(:max_saccade) }
}

pub fn Settings.check_max_pause(self) fails Problem {
  claim succeeds == (@max_pause >= 0)

  if @max_pause < 0 { fail :bad_setting(:max_pause) }
}

fn is_amount(number: F64) -> Bool { number.is_finite() and number >= 0.0 }
