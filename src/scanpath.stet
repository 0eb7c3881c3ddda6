// A trial's fixations in order, with the place of each and the pauses around them.
import ./fixations { Fixation }

// Fixation `k` comes after pause `k`, and one more pause runs to the trial's end.
pub data Scanpath {
  rows: [Fixation],
  // The item of each region. If this is empty, each region is its own.
  items: [Int],
  // When the trial begins and ends.
  start: Int,
  end: Int,
  max_pause: Int,
}

// Returns the item that fixation `k` is on, or none for elsewhere.
pub fn Scanpath.place(self, k: Size) -> Size? {
  require k < @rows.size

  region = try @rows[k].region
  if @items.is_empty() { region } else { @items[region] }
}

pub fn Scanpath.is_pause_long(self, k: Size) -> Bool {
  require k <= @rows.size

  from = if k == 0 { @start } else { @rows[k - 1].start + @rows[k - 1].duration }
  to = if k == @rows.size { @end } else { @rows[k].start }
  to - from > @max_pause
}
