// Checks that rests become fixations, with their rows in the table and their time in a region.
import ../gaze { analyze }
import ../src/fixations { Fixation }
import ../src/labels { LabelTimes }
import ../src/looking { LookingTimes }
import ../src/regions { Region }
import ../src/screen { Point }
import ../src/settings { Settings }
import ../src/sketch { Samples, sketch }
import ./helpers { analyzed, labels_of }
import ./reader { menu, pixels_per_degree, read_menu }

test "a jump separates two fixations" {
  expect labels_of("11111113555555555") == "ffffffsssffffffff"
  expect analyzed(sketch("11111113555555555")).label_times
    == LabelTimes { fixation: 140_000, saccade: 30_000, blink: 0 }
}

test "a rest is a fixation once it lasts the minimum" {
  expect labels_of("111111") == "ffffff"
  expect labels_of("11111") == "sssss"
  expect labels_of("11111", Settings { min_fixation: 50_000 }) == "fffff"
  expect labels_of("1111111333355555555") == "ffffffssssssfffffff"
}

test "a trial of one position has no speed, but is no blink unless some of it is missing" {
  expect labels_of("1") == "s"
  expect labels_of("1", Settings { min_fixation: 0 }) == "s"
  expect labels_of("1_") == "b"
  expect labels_of(".") == "b"
}

test "the table has each fixation's samples, times and center" {
  expect analyzed(sketch("..1111111555..5__55"), regions: []).fixations == [
    Fixation {
      first_sample: 2,
      end_sample: 8,
      start: 20_000,
      duration: 60_000,
      center: Point { x: 100.0, y: 540.0 },
      region: none,
      is_wide: false,
    },
    Fixation {
      first_sample: 10,
      end_sample: 17,
      start: 100_000,
      duration: 90_000,
      center: Point { x: 500.0, y: 540.0 },
      region: none,
      is_wide: false,
    },
  ]
}

test "a tracker's code for no data doesn't move a fixation's center" {
  code = each(-32768.0, 1e8, F64.infinity(), F64.nan())
  (x, y) = each((code, code), (code, 900.0), (900.0, code))
  var samples = Samples { period: 10_000 }
  samples.add(100.0, 540.0)
  for _ in 0..5 { samples.add(x, y) }
  samples.add(101.0, 541.0)

  rows = analyze(samples.trial(), [], Settings {}).fixations
  expect rows.map(row => (row.duration, row.center)) == [(70_000, Point { x: 100.5, y: 540.5 })]
}

test "looking time is totaled by region, over every visit" {
  regions =
    [0.0, 300.0, 600.0].map(left => Region { left, top: 0.0, right: left + 300.0, bottom: 1080.0 })
  analysis = analyze(sketch("1111111777777779999999922222222").trial(), regions, Settings {})
  expect analysis.fixations.map(row => row.region) == [some(0), some(2), none, some(0)]
  expect analysis.looking_times
    == LookingTimes { by_region: [130_000, 0, 60_000], elsewhere: 60_000 }
}

test "each planted fixation and blink is found, at any sample rate and noise" {
  set_time_limit(120s)
  period = each(16_667, 4000, 2000, 1000)
  reader = read_menu(each(0..5), period, noise: each(0.0, 0.02, 0.1))
  analysis = analyze(reader.samples.trial(), menu, Settings {})
  expect analysis.is_usable and analysis.fixations.size == reader.looks.size

  // The window blurs an edge by half its width, and a sample there may have been lost.
  blur = 10_000 + 3 * period
  for i, look in reader.looks {
    row = analysis.fixations[i]
    expect row.region == look.item
    expect (row.center.x - look.point.x).hypot(row.center.y - look.point.y)
      < 0.15 * pixels_per_degree
    expect (row.start - look.start).abs() <= blur
    expect (row.start + row.duration - look.end).abs() <= blur
  }

  for sample in reader.blinks { expect analysis.labels[sample] == :blink }
}
