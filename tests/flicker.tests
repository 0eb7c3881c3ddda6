// Checks that tracking which flickers on and off isn't counted as looking.
import ../gaze { analyze }
import ../src/settings { Settings }
import ../src/sketch { Samples, at, halves, lost, recorded, sketch }
import ./helpers { analyzed, durations }

test "one position every 75 ms is a blink" {
  var samples = Samples { period: 1000 }
  samples.hold(6000, 500.0)
  for _ in 0..20 {
    samples.hold(74, F64.nan())
    samples.hold(1, 500.0)
  }

  samples.hold(2999, 500.0)

  analysis = analyzed(samples)
  expect durations(analysis) == [6_000_000, 3_000_000] and analysis.label_times.blink == 1_499_000
  expect analysis.missing_time == 1_480_000 and analysis.is_usable
}

test "two losses are linked only if the time between them is shorter than they are" {
  (between, fixations, blink): (Int, List<Int>, Int) =
    each((3, [200_000, 200_000], 110_000), (4, [520_000], 0))
  samples = recorded([at(20, 500.0), lost(4), at(between, 500.0), lost(4), at(20, 500.0)])
  analysis = analyzed(samples)
  expect durations(analysis) == fixations and analysis.label_times.blink == blink
  expect analysis.missing_time == 80_000
}

// In samples of 10 ms.
type Count = Int where 1 <= it <= 8

// A loss, and the positions that follow it.
type Flicker { lost: Count, is_dropped: Bool, seen: Count }

test "a still eye's fixation is broken by each long chain of losses, and by nothing else" (
  flickers: List<Flicker>,
  shortest: Count,
  gap: Count,
) {
  var line = "5".repeat(10), chains = List<(Int, Int)>()
  for i, flicker in flickers {
    var start = line.size
    if flickers.get(i - 1) is some(last)
        and last.seen < min(shortest, min(last.lost, flicker.lost)) {
      (start, _) = chains.pop() else panic("each loss is in a chain")
    }

    chains.push((start, line.size + flicker.lost))
    line += (if flicker.is_dropped { "_" } else { "." }).repeat(flicker.lost)
      + "5".repeat(flicker.seen)
  }

  settings = Settings { min_fixation: 10_000 * shortest, max_gap: 10_000 * gap }
  rows = analyze(sketch(line).trial(), halves, settings).fixations
  long = chains.filter(((start, end)) => end - start > gap)
  if long.is_empty() { expect rows.map(row => row.duration) == [10_000 * line.size] }
  for (start, end) in long {
    expect rows.all(row => row.start + row.duration <= 10_000 * start or row.start >= 10_000 * end)
  }
}
