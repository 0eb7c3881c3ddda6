// Checks the figures that README.md gives for what the library misses.
import ../src/settings { Settings }
import ../src/sketch { at, lost, ms, recorded }
import ./helpers { analyzed, durations, narrow_rows, reasons }

fn nearest_ms(time: Int) -> Int { (time + 500) / 1000 }

test "a slow tracker loses more at each jump, and needs a longer look" {
  (period, cost, shortest) = each((33_333, 33, 4), (16_667, 17, 6), (1000, 10, 80))
  enough = recorded([at(300, 500.0), at(shortest, 1000.0), at(300, 500.0)], period)
  found = durations(analyzed(enough))
  expect found.size == 3 and nearest_ms(found[0]) == nearest_ms(300 * period) - cost

  missed = recorded([at(300, 500.0), at(shortest - 1, 1000.0), at(300, 500.0)], period)
  expect durations(analyzed(missed)).size == 2
}

test "a small jump is missed, however quiet the tracker is" {
  (period, smallest) = each((33_333, 26.0), (16_667, 13.0), (1000, 8.0))
  (jump, count) = each((smallest, 2), (smallest - 1.0, 1))
  samples = recorded([at(300, 960.0), at(300, 960.0 + jump)], period)
  expect analyzed(samples).fixations.size == count
}

test "an occasional batch of times is accepted, and can cut a look that joining mends" {
  var samples = recorded([at(31, 500.0), at(29, 501.0)])
  samples.times[30] = 319_980
  samples.times[31] = 319_990
  expect durations(analyzed(samples)).map(nearest_ms) == [320, 280]
  expect durations(analyzed(samples, Settings { join_time: 100_000 })) == [600 * ms]
}

test "far positions that agree hide a long loss if the threshold takes them for rest" {
  samples = recorded([at(30, 500.0), lost(7), at(4, 800.0), lost(4), at(30, 500.0)])
  analysis = analyzed(samples, Settings { min_threshold: 1000.0 })
  expect narrow_rows(analysis) == [(0, 750, 500.0)] and reasons(analysis) == []
}

test "fractions of the screen are taken for pixels, and make one look at its corner" {
  analysis = analyzed(recorded(List.filled_by(10, k => at(30, [0.3, 0.7][k % 2], 0.5))))
  expect durations(analysis) == [3000 * ms] and reasons(analysis) == []
  expect analysis.looking_times.by_region == [3000 * ms, 0, 0, 0]
}
