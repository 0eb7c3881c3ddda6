// Checks that what was planted in a made-up recording is found.
import random
import ../gaze { analyze }
import ../src/screen { Point }
import ../src/settings { Settings }
import ../src/sketch { Samples }
import ./reader { Reader, ShortLoss, StrayCount, menu, pixels_per_degree, read_menu }

test "each planted fixation and blink is found, at any sample rate and noise" {
  set_time_limit(120s)
  period = each(16_667, 4000, 2000, 1000)
  reader = read_menu(each(0..5), period, noise: each(0.0, 0.02, 0.1))
  analysis = analyze(reader.samples.trial(), menu, Settings {})
  expect analysis.is_usable and analysis.fixations.size == reader.looks.size

  // The window blurs an edge by half its width, and a sample there may have been lost.
  blur = 10_000 + 3 * period
  for i, look in reader.looks {
    row = analysis.fixations[i]
    expect row.region == look.item
    expect (row.center.x - look.point.x).hypot(row.center.y - look.point.y)
      < 0.15 * pixels_per_degree
    expect (row.start - look.start).abs() <= blur
    expect (row.start + row.duration - look.end).abs() <= blur
  }

  for sample in reader.blinks { expect analysis.labels[sample] == :blink }
}

test "no fixation holds a jump that's beside a short loss" (
  before: ShortLoss?,
  strays: StrayCount,
  after: ShortLoss?,
  is_dropped: Bool,
) {
  period = each(16_667, 4000, 2000, 1000)
  var reader = Reader { rng: random.new(1), noise: 0.02, samples: Samples { period } }
  point = Point { x: 700.0, y: 300.0 }
  reader.glide(point, point, 1_000_000)
  reader.lose(before else 0, is_dropped)

  // There are at least two, since a fixation may hold a lone stray.
  for _ in 0..=strays { reader.samples.add(700.0, 800.0) }
  reader.lose(after else 0, is_dropped)
  reader.glide(point, point, 1_000_000)

  rows = analyze(reader.samples.trial(), menu, Settings {}).fixations
  expect rows.size >= 2
  for row in rows {
    ys = reader.samples.ys[row.first_sample..row.end_sample]
    expect ys.all(y => y.is_nan() or (y - row.center.y).abs() < pixels_per_degree)
  }
}
