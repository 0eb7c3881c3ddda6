// A trial's fixations in order, with the place of each, the pauses around them, and all that could
// hide a look.
import ./fixations { Fixation }
import ./items { item_of }

// Fixation `k` comes after pause `k`, and one more pause runs to the trial's end.
pub data Scanpath {
  rows: [Fixation],
  // The item of each region. If this is empty, each region is its own.
  items: [Int],
  // When the trial begins and ends.
  start: Int,
  end: Int,
  max_pause: Int,
  // The sample at which the first long saccade begins, if there is one.
  first_long_saccade_sample: Size?,
}

// Whether the fixations fit in the trial, and each one's region has an item.
pub spec fn Scanpath.is_well_formed(self) -> Bool {
  0 <= @end - @start <= Int.max_value()
    and @rows.sum(row => row.duration) <= Int.max_value()
    and (every item in @items { 0 <= item <= Size.largest() })
    and every row in @rows {
      @start <= row.start <= row.start + row.duration <= @end
        and (row.region is not some(region) or @items.is_empty() or region < @items.size)
    }
}

// A fixation's place is its region's item, or none for elsewhere.
pub spec fn place_of(items: [Int], row: Fixation) -> Int? { item_of(items, try row.region) }

pub spec fn time_on(rows: [Fixation], items: [Int], place: Int?) -> Int {
  rows.sum(row => if place_of(items, row) == place { row.duration } else { 0 })
}

// How long pause `k` lasts.
pub spec fn Scanpath.pause(self, k: Int) -> Int {
  (@rows.get(k)?.start else @end)
    - if @rows.get(k - 1) is some(row) { row.start + row.duration } else { @start }
}

// Returns the item that fixation `k` is on, or none for elsewhere.
pub fn Scanpath.place(self, k: Size) -> Size? {
  require k < @rows.size
  proved require @is_well_formed()
  claim result == place_of(@items, @rows[k])

  region = try @rows[k].region
  if @items.is_empty() { region } else { @items[region] }
}

pub fn Scanpath.is_pause_long(self, k: Size) -> Bool {
  require k <= @rows.size
  proved require @is_well_formed()
  claim result == (@pause(k) > @max_pause)

  from = if k == 0 { @start } else { @rows[k - 1].start + @rows[k - 1].duration }
  to = if k == @rows.size { @end } else { @rows[k].start }
  to - from > @max_pause
}

// Whether there's a long pause, a long saccade or a wide fixation, up to and including the pause
// and the fixation numbered `last`.
pub spec fn Scanpath.may_hide_a_look(self, last: Int) -> Bool {
  opaque
  any k in 0..=last {
    @pause(k) > @max_pause
      or (k < @rows.size and @rows[k].is_wide)
      or (@first_long_saccade_sample is some(sample)
        and (k >= @rows.size or sample < @rows[k].first_sample))
  }
}

// Returns the first `k` for which pause `k` is long or is a long saccade, or fixation `k` is wide.
// If there's none, the result is past the last pause.
pub fn Scanpath.first_doubt(self) -> Int {
  proved require @is_well_formed()
  claim every last in 0..=@rows.size { @may_hide_a_look(last) == (result <= last) }

  for k, row in @rows {
    if @is_pause_long(k) or row.is_wide { return k }
    if @first_long_saccade_sample is some(sample) and sample < row.first_sample { return k }
  }

  if @is_pause_long(@rows.size) or @first_long_saccade_sample is not none {
    @rows.size
  } else {
    @rows.size + 1
  }
}
