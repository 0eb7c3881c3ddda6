// Decides whether a trial is good enough to use.
import ./fixations { Fixation }
import ./recording { Recording }
import ./settings { Settings }

// The reasons that a trial may be unusable, which `Analysis` describes, and the times behind them.
pub data Usability {
  has_too_much_missing: Bool,
  has_too_much_wide: Bool,
  has_too_much_long_saccade: Bool,
  has_no_fixation: Bool,
  length: Int,
  missing_time: Int,
}

pub fn Usability.is_usable(self) -> Bool {
  not (@has_too_much_missing
    or @has_too_much_wide
    or @has_too_much_long_saccade
    or @has_no_fixation)
}

pub fn judge_usability(
  recording: Recording,
  rows: [Fixation],
  long_saccade_time: Int,
  settings: Settings,
) -> Usability {
  proved require every row in rows { row.duration >= 0 }
  proved require rows.sum(row => row.duration) <= Int.max_value()

  length = recording.duration(0, recording.size())
  missing_time = recording.missing_time()
  Usability {
    has_too_much_missing: 100 * i128(missing_time)
      > i128(settings.max_missing_percent) * i128(length),
    has_too_much_wide: total_wide(rows) > rows.sum(row => row.duration) / 4,
    has_too_much_long_saccade: long_saccade_time > length / 20,
    has_no_fixation: rows.is_empty(),
    length,
    missing_time,
  }
}

fn total_wide(rows: [Fixation]) -> Int {
  proved require every row in rows { row.duration >= 0 }
  proved require rows.sum(row => row.duration) <= Int.max_value()
  claim result == rows.sum(row => if row.is_wide { row.duration } else { 0 })

  var total = 0
  for row in rows {
    if row.is_wide { total += row.duration }
  }

  total
}
