// Totals the fixations' time by region.
import ./fixations { Fixation }

// How long the eye rested on each part of the screen, in microseconds.
pub data LookingTimes {
  // One for each region, in the order that they were given.
  by_region: List<Int>,
  // The fixations that were in no region.
  elsewhere: Int,
}

pub spec fn time_in(rows: [Fixation], region: Int?) -> Int {
  rows.sum(row => if row.region == region { row.duration } else { 0 })
}

pub fn total_by_region(rows: [Fixation], region_count: Size) -> LookingTimes {
  proved require every row in rows {
    row.duration >= 0 and (row.region is not some(i) or i < region_count)
  }

  proved require rows.sum(row => row.duration) <= Int.max_value()
  claim result.by_region.size == region_count
  claim every i, time in result.by_region { time == time_in(rows, i) }
  claim result.elsewhere == time_in(rows, none)
  claim result.by_region.sum() + result.elsewhere == rows.sum(row => row.duration)

  var by_region = List.filled(region_count, 0), elsewhere = 0
  for done, row in rows {
    // Each region has the time of its rows so far.
    invariant every i, time in by_region { 0 <= time == time_in(rows[..done], i) }

    if row.region is some(i) { by_region[i] += row.duration } else { elsewhere += row.duration }
  }

  LookingTimes { by_region, elsewhere }
}
