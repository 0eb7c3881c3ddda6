// Runs the library on a test's samples, and reads its result. src/sketch.tests builds the samples.
import ../gaze { Analysis, analyze_with_items }
import ../src/moves { Move }
import ../src/regions { Region }
import ../src/settings { Settings }
import ../src/sketch { Samples, columns, ms, sketch }

pub fn analyzed(
  samples: Samples,
  settings: Settings = Settings {},
  regions: [Region] = columns,
  items: [Int] = [],
) -> Analysis {
  analyze_with_items(samples.trial(), regions, settings, items)
}

// A test that calls this runs both with joining and without.
pub fn joined_or_not(settings: Settings = Settings {}) -> Settings {
  Settings { ..settings, join_time: each(0, 100 * ms) }
}

// Spells a sketch's labels by their first letters.
pub fn labels_of(line: Str, settings: Settings = Settings {}) -> Text {
  analyzed(sketch(line), settings).labels.map(label => label.name[..1]).join("")
}

pub fn durations(analysis: Analysis) -> List<Int> { analysis.fixations.map(row => row.duration) }

// Each fixation's start and duration, in ms.
pub fn spans(analysis: Analysis) -> List<(Int, Int)> {
  analysis.fixations.map(row => (row.start / ms, row.duration / ms))
}

// Each fixation's start and duration in ms, and its x. None may be wide.
pub fn narrow_rows(analysis: Analysis) -> List<(Int, Int, F64)> {
  expect analysis.fixations.all(row => not row.is_wide)
  analysis.fixations.map(row => (row.start / ms, row.duration / ms, row.center.x))
}

pub fn first_looks(analysis: Analysis) -> List<Int?> { analysis.items.map(row => row.first_look) }

// The items whose first looks are doubtful.
pub fn doubtful(analysis: Analysis) -> List<Int> {
  indexes(0, analysis.items.size).filter(i => analysis.items[i].is_first_look_doubtful)
}

// Why a trial is unusable. It has to be usable if there's no reason.
pub fn reasons(analysis: Analysis) -> List<Text> {
  var given = List<Text>()
  if analysis.has_too_much_missing { given.push("missing") }
  if analysis.has_too_much_wide { given.push("wide") }
  if analysis.has_too_much_long_saccade { given.push("long saccades") }
  if analysis.has_no_fixation { given.push("no fixation") }
  expect analysis.is_usable == given.is_empty()
  given
}

pub fn move(from: Size?, to: Size?, count: Int = 1) -> Move { Move { from, to, count } }

pub fn indexes(first: Int, end: Int) -> List<Int> { List.filled_by(end - first, i => first + i) }

pub table Rate | period: Int {
  hz_30        | 33_333
  hz_60        | 16_667
  hz_100       | 10_000
  hz_1000      | 1000
}

// A number of samples, which at 100 Hz is never a long loss.
pub type Several = Int where 0 <= it <= 7
