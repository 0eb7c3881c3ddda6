// Checks that a short loss counts the same whether the tracker sends empty samples or none.
import ../gaze { analyze }
import ../src/fixations { Fixation }
import ../src/settings { Settings }
import ../src/sketch { sketch }

type Place = Int where 1 <= it <= 3
type Count = Int where 1 <= it <= 7

// Some samples at one place, which may follow a loss.
type Look { place: Place, count: Count, loss: Count? }

// The fixation that each 10 ms of the sketch is in, however short.
fn looking(line: Str) -> List<Fixation?> {
  rows =
    analyze(sketch(line).trial(), [], Settings { min_fixation: 0, noise_factor: 0.0 }).fixations
  List.filled_by(
    line.size,
    i => rows.first_where(row => 0 <= 10_000 * i - row.start < row.duration),
  )
}

// The places of the sketch's positions before this time.
fn places_before(line: Str, time: Int) -> Text { line[..time / 10_000].replace(".", "") }

// Whether a fixation would be too few positions to outvote a stray, if it had `more` of those that
// follow it. Any two places are over 1 degree apart.
fn would_hang_on_stray(line: Str, row: Fixation, more: Int) -> Bool {
  places = line.replace(".", "")
  first = places_before(line, row.start).size
  end = places_before(line, row.start + row.duration).size + more
  end - first < 3
    and List
      .filled_by(end - first, k => first + k)
      .any(k => places.get(k) != places.get(k - 1) and places.get(k) != places.get(k + 1))
}

test "dropping the empty samples adds no looking time, and costs only the position before them" (
  looks: List<Look>,
) {
  var line = "111"
  for look in looks {
    line += ".".repeat(look.loss else 0) + "{look.place}".repeat(look.count)
  }

  (sent, dropped) = (looking(line), looking(line.replace(".", "_")))
  for i in 0..line.size {
    // A position has to share its label with the time that was dropped after it.
    shares_label = line[i] != '.' and line.get(i + 1) == '.'
    match (sent[if shares_label { i + 1 } else { i }], dropped[i]) {
      // They differ only where that position decides whether one stray would set a center.
      (some(row), none) => expect line.get((row.start + row.duration) / 10_000) == '.'
        and would_hang_on_stray(line, row, more: -1)
      (none, some(row)) => expect line.get((row.start + row.duration) / 10_000 + 1) == '.'
        and would_hang_on_stray(line, row, more: 1)
      else => {}
    }
  }
}
