// Checks the figures that README.md gives for what the library misses.
import ../src/settings { Settings }
import ../src/sketch { at, ms, recorded }
import ./helpers { analyzed, durations }

fn nearest_ms(time: Int) -> Int { (time + 500) / 1000 }

test "a slow tracker loses more at each jump, and needs a longer look" {
  (period, cost, shortest) = each((33_333, 33, 4), (16_667, 17, 6), (1000, 10, 80))
  enough = recorded([at(300, 500.0), at(shortest, 1000.0), at(300, 500.0)], period)
  found = durations(analyzed(enough))
  expect found.size == 3 and nearest_ms(found[0]) == nearest_ms(300 * period) - cost

  missed = recorded([at(300, 500.0), at(shortest - 1, 1000.0), at(300, 500.0)], period)
  expect durations(analyzed(missed)).size == 2
}

test "a small jump is missed, however quiet the tracker is" {
  (period, smallest) = each((33_333, 26.0), (16_667, 13.0), (1000, 8.0))
  (jump, count) = each((smallest, 2), (smallest - 1.0, 1))
  samples = recorded([at(300, 960.0), at(300, 960.0 + jump)], period)
  expect analyzed(samples).fixations.size == count
}

test "an occasional batch of times is accepted, and can cut a look that joining mends" {
  var samples = recorded([at(31, 500.0), at(29, 501.0)])
  samples.times[30] = 319_980
  samples.times[31] = 319_990
  expect durations(analyzed(samples)).map(nearest_ms) == [320, 280]
  expect durations(analyzed(samples, Settings { join_time: 100_000 })) == [600 * ms]
}
