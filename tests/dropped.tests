// Checks that a short loss counts the same whether the tracker sends empty samples or none.
import ../gaze { analyze }
import ../src/fixations { Fixation }
import ../src/settings { Settings }
import ../src/sketch { sketch }

type Place = Int where 1 <= it <= 3
type Count = Int where 1 <= it <= 7

// Some samples at one place, which may follow a loss.
type Look { place: Place, count: Count, loss: Count? }

// The fixation that each 10 ms of the sketch is in, however short.
fn looking(line: Str, max_gap: Int) -> List<Fixation?> {
  settings = Settings { min_fixation: 0, noise_factor: 0.0, max_gap }
  rows = analyze(sketch(line).trial(), [], settings).fixations
  List.filled_by(
    line.size,
    i => rows.first_where(row => 0 <= 10_000 * i - row.start < row.duration),
  )
}

// Whether each of the sketch's positions is a stray. Any two places are over 1 degree apart.
fn strays_of(line: Str) -> List<Bool> {
  places = line.replace(".", "")
  List.filled_by(
    places.size,
    k => places[k] != places.get(k - 1) and places[k] != places.get(k + 1),
  )
}

// Which of those positions a fixation has, as a range.
fn positions_of(line: Str, row: Fixation) -> (Int, Int) {
  (start, end) = (row.start / 10_000, (row.start + row.duration) / 10_000)
  (start - line[..start].count("."), end - line[..end].count("."))
}

// Whether one position `more`, just before a loss, would leave a fixation too few to outvote a
// stray.
fn would_hang_on_stray(line: Str, row: Fixation, more: Int) -> Bool {
  (first, end) = positions_of(line, row)
  line.get((row.start + row.duration) / 10_000 + max(more, 0)) == '.'
    and end + more - first < 3
    and strays_of(line)[first..end + more].has(true)
}

fn has_or_follows_stray(line: Str, row: Fixation) -> Bool {
  (first, end) = positions_of(line, row)
  strays_of(line)[max(first - 1, 0)..end].has(true)
}

test "dropping the empty samples adds no looking time, and costs only the position before them" (
  looks: List<Look>,
) {
  var line = "111"
  for look in looks {
    line += ".".repeat(look.loss else 0) + "{look.place}".repeat(look.count)
  }

  max_gap = each(75_000, 10_000 * line.size)
  may_add_up = 10_000 * line.count(".") > max_gap
  (sent, dropped) = (looking(line, max_gap), looking(line.replace(".", "_"), max_gap))
  for i in 0..line.size {
    // A position has to share its label with the time that was dropped after it.
    shares_label = line[i] != '.' and line.get(i + 1) == '.'

    // That position can decide whether a stray sets a center, or is inside a long loss.
    expect match (sent[if shares_label { i + 1 } else { i }], dropped[i]) {
      (some(row), none) =>
        would_hang_on_stray(line, row, more: -1) or (may_add_up and has_or_follows_stray(line, row))
      (none, some(row)) => would_hang_on_stray(line, row, more: 1)
      else => true
    }
  }
}
