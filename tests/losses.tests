// Checks what counts as missing time, which losses of tracking a fixation bridges, and which are
// blinks.
import random
import ../gaze { analyze }
import ../src/screen { Point }
import ../src/settings { Settings }
import ../src/sketch { Run, Samples, at, lost, ms, recorded, sketch }
import ./helpers { analyzed, durations, labels_of, move, reasons, spans }
import ./reader { FarCount, Reader, ShortLoss, menu, pixels_per_degree }

test "empty samples and dropped ones both count as missing" {
  analysis = analyzed(sketch("11..11___1"))
  expect analysis.length == 100_000 and analysis.missing_time == 50_000
}

test "a sample that's up to half a period late is only jitter" {
  var samples = sketch("1")
  samples.end = 15_000
  expect analyze(samples.trial(), [], Settings {}).missing_time == 0
  samples.end = 15_001
  expect analyze(samples.trial(), [], Settings {}).missing_time == 5_001
}

test "(0, 0) is a position, and no code for a loss" {
  analysis = analyzed(recorded([at(100, 500.0), at(50, 0.0, 0.0), at(100, 1000.0)]))
  expect analysis.missing_time == 0 and reasons(analysis) == []
  expect analysis.fixations[1].region == 0 and spans(analysis)[1] == (1010, 480)
}

test "a look off the screen isn't missing time, until it's over a whole screen past the edge" {
  away = analyzed(recorded([at(100, 500.0), at(100, 3840.0)]))
  expect away.missing_time == 0 and reasons(away) == []
  expect away.looking_times.elsewhere == 990 * ms and away.moves == [move(1, none)]

  gone = analyzed(recorded([at(100, 500.0), at(100, 3841.0)]))
  expect durations(gone) == [1000 * ms] and gone.label_times.blink == 1000 * ms
  expect gone.moves == [] and reasons(gone) == ["missing"]
}

test "a fixation bridges a short loss, but not a long one" {
  expect labels_of("111111.......111111") == "fffffffffffffffffff"
  expect labels_of("111111........111111") == "ffffffbbbbbbbbffffff"
  expect labels_of("1111111_______111111") == "fffffffffffff"
  expect labels_of("1111111________111111") == "ffffffbffffff"
  expect labels_of("111111.111111", Settings { max_gap: 0 }) == "ffffffbffffff"
}

test "a short loss doesn't join fixations in different places" {
  expect labels_of("1111111...2222222") == "ffffffsssssffffff"
}

// The y of each fixation at 1000 Hz, when these runs of samples interrupt a look at y = 300.
fn heights_around(runs: [Run]) -> List<F64> {
  look = at(300, 700.0, 300.0)
  samples = recorded([look] + runs + [look], period: ms)
  analyze(samples.trial(), [], Settings {}).fixations.map(row => row.center.y)
}

test "a short loss doesn't make a fixation of a few far positions" {
  expect heights_around([lost(60), at(8, 700.0, 800.0)]) == [300.0, 300.0]

  below_and_above = [
    at(11, 700.0, 800.0),
    lost(21),
    at(3, 700.0, -200.0),
    lost(33),
    at(12, 700.0, 800.0),
  ]
  expect heights_around(below_and_above) == [300.0, 300.0]
}

test "a short loss doesn't begin or end a fixation" {
  expect labels_of("..111111..") == "bbffffffbb"
  expect labels_of("1111111..1__15555555") == "fffffffsssssffffff"
  expect labels_of("1111111..1________1") == "fffffffbbbb"
}

test "a short loss that leads into a jump isn't looking time, even if its samples were dropped" {
  loss = each(".......", "_______")
  expect analyzed(sketch("11111111{loss}15555555")).fixations[0].duration <= 80_000
  expect analyzed(sketch("99999999111{loss}15555555555")).fixations.map(row => row.center.x)
    == [900.0, 500.0]
}

test "no fixation holds a jump that's beside a short loss" (
  before: ShortLoss?,
  far: FarCount,
  after: ShortLoss?,
  is_dropped: Bool,
) {
  period = each(16_667, 4000, 2000, 1000)
  var reader = Reader { rng: random.new(1), noise: 0.02, samples: Samples { period } }
  point = Point { x: 700.0, y: 300.0 }
  reader.glide(point, point, 1_000_000)
  reader.lose(before else 0, is_dropped)

  // There are at least two, since a fixation may hold a lone stray.
  for _ in 0..=far { reader.samples.add(700.0, 800.0) }
  reader.lose(after else 0, is_dropped)
  reader.glide(point, point, 1_000_000)

  rows = analyze(reader.samples.trial(), menu, Settings {}).fixations
  expect rows.size >= 2
  for row in rows {
    ys = reader.samples.ys[row.first_sample..row.end_sample]
    expect ys.all(y => y.is_nan() or (y - row.center.y).abs() < pixels_per_degree)
  }
}

test "the eyelid's movement and a glimpse between losses belong to the blink" {
  expect labels_of("111111135........531111111") == "ffffffbbbbbbbbbbbbbbffffff"
  expect labels_of("........111........") == "bbbbbbbbbbbbbbbbbbb"
}

test "a blink holds all of the eyelid's movement, even if the lid pauses" {
  expect labels_of("11111113555........1111111") == "ffffffbbbbbbbbbbbbbfffffff"
  expect labels_of("1111111........55531111111") == "fffffffbbbbbbbbbbbbbffffff"
  expect labels_of("1111111........1355579........1111111")
    == "fffffffbbbbbbbbbbbbbbbbbbbbbbbfffffff"
}
