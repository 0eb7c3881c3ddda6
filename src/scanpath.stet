// A trial's fixations in order, with the place of each and the pauses around them.
import ./fixations { Fixation }
import ./items { item_of }

// Fixation `k` comes after pause `k`, and one more pause runs to the trial's end.
pub data Scanpath {
  rows: [Fixation],
  // The item of each region. If this is empty, each region is its own.
  items: [Int],
  // When the trial begins and ends.
  start: Int,
  end: Int,
  max_pause: Int,
}

// Whether the fixations fit in the trial, and each one's region has an item.
pub spec fn Scanpath.is_well_formed(self) -> Bool {
  0 <= @end - @start <= Int.max_value()
    and @rows.sum(row => row.duration) <= Int.max_value()
    and (every item in @items { 0 <= item <= Size.largest() })
    and every row in @rows {
      @start <= row.start <= row.start + row.duration <= @end
        and (row.region is not some(region) or @items.is_empty() or region < @items.size)
    }
}

// A fixation's place is its region's item, or none for elsewhere.
pub spec fn place_of(items: [Int], row: Fixation) -> Int? { item_of(items, try row.region) }

pub spec fn time_on(rows: [Fixation], items: [Int], place: Int?) -> Int {
  rows.sum(row => if place_of(items, row) == place { row.duration } else { 0 })
}

// How long pause `k` lasts.
pub spec fn Scanpath.pause(self, k: Int) -> Int {
  (@rows.get(k)?.start else @end)
    - if @rows.get(k - 1) is some(row) { row.start + row.duration } else { @start }
}

// Returns the item that fixation `k` is on, or none for elsewhere.
pub fn Scanpath.place(self, k: Size) -> Size? {
  require k < @rows.size
  proved require @is_well_formed()
  claim result == place_of(@items, @rows[k])

  region = try @rows[k].region
  if @items.is_empty() { region } else { @items[region] }
}

pub fn Scanpath.is_pause_long(self, k: Size) -> Bool {
  require k <= @rows.size
  proved require @is_well_formed()
  claim result == (@pause(k) > @max_pause)

  from = if k == 0 { @start } else { @rows[k - 1].start + @rows[k - 1].duration }
  to = if k == @rows.size { @end } else { @rows[k].start }
  to - from > @max_pause
}
