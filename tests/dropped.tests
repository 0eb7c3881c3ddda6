// Checks that a short loss counts the same whether the tracker sends empty samples or none.
import ../gaze { analyze }
import ../src/settings { Settings }
import ../src/sketch { sketch }

type Place = Int where 1 <= it <= 3
type Count = Int where 1 <= it <= 7

// Some samples at one place, which may follow a loss.
type Look { place: Place, count: Count, loss: Count? }

// Whether each 10 ms of the sketch is in a fixation, however short.
fn looking(line: Str) -> List<Bool> {
  rows =
    analyze(sketch(line).trial(), [], Settings { min_fixation: 0, noise_factor: 0.0 }).fixations
  List.filled_by(line.size, i => rows.any(row => 0 <= 10_000 * i - row.start < row.duration))
}

test "dropping the empty samples adds no looking time, and costs only the position before them" (
  looks: List<Look>,
) {
  var line = "111"
  for look in looks {
    line += ".".repeat(look.loss else 0) + "{look.place}".repeat(look.count)
  }

  (sent, dropped) = (looking(line), looking(line.replace(".", "_")))
  for i in 0..line.size {
    // A position has to share its label with the time that was dropped after it.
    shares_label = line[i] != '.' and line.get(i + 1) == '.'
    expect dropped[i] == sent[if shares_label { i + 1 } else { i }]
  }
}
