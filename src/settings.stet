import ./problem { Problem }

// The lab's choices. Start from `default_settings`. Times are in microseconds.
pub data Settings {
  // A trial that's missing more than this share of its time is unusable. From 0 to 100.
  max_missing_percent: Int = 25,
}

pub spec fn Settings.are_in_range(self) -> Bool { 0 <= @max_missing_percent <= 100 }

pub fn Settings.check(self) fails Problem {
  claim succeeds == @are_in_range()

  if not 0 <= @max_missing_percent <= 100 { fail :bad_setting(:max_missing_percent) }
}
