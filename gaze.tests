import ./src/screen { Point }
import ./src/sketch { Run, Samples, at, lost, ms, recorded, sketch }
import ./tests/helpers { analyzed }

// Spells the labels by their first letters.
fn labels_of(line: Str, settings: Settings = Settings {}) -> Text {
  analyzed(sketch(line), settings).labels.map(label => label.name[..1]).join("")
}

// The other tests use `Settings {}`, which C++ can't.
expect default_settings() == Settings {}

test "a jump separates two fixations" {
  expect labels_of("11111113555555555") == "ffffffsssffffffff"
  expect analyzed(sketch("11111113555555555")).label_times
    == LabelTimes { fixation: 140_000, saccade: 30_000, blink: 0 }
}

test "a rest is a fixation once it lasts the minimum" {
  expect labels_of("111111") == "ffffff"
  expect labels_of("11111") == "sssss"
  expect labels_of("11111", Settings { min_fixation: 50_000 }) == "fffff"
  expect labels_of("1111111333355555555") == "ffffffssssssfffffff"
}

test "a fixation bridges a short loss, but not a long one" {
  expect labels_of("111111.......111111") == "fffffffffffffffffff"
  expect labels_of("111111........111111") == "ffffffbbbbbbbbffffff"
  expect labels_of("1111111_______111111") == "fffffffffffff"
  expect labels_of("1111111________111111") == "ffffffbffffff"
  expect labels_of("111111.111111", Settings { max_gap: 0 }) == "ffffffbffffff"
}

test "a short loss doesn't join fixations in different places" {
  expect labels_of("1111111...2222222") == "ffffffsssssffffff"
}

// The y of each fixation at 1000 Hz, when these runs of samples interrupt a look at y = 300.
fn heights_around(runs: [Run]) -> List<F64> {
  look = at(300, 700.0, 300.0)
  samples = recorded([look] + runs + [look], period: ms)
  analyze(samples.trial(), [], Settings {}).fixations.map(row => row.center.y)
}

test "a short loss doesn't make a fixation of a few far positions" {
  expect heights_around([lost(60), at(8, 700.0, 800.0)]) == [300.0, 300.0]

  below_and_above = [
    at(11, 700.0, 800.0),
    lost(21),
    at(3, 700.0, -200.0),
    lost(33),
    at(12, 700.0, 800.0),
  ]
  expect heights_around(below_and_above) == [300.0, 300.0]
}

test "a short loss doesn't begin or end a fixation" {
  expect labels_of("..111111..") == "bbffffffbb"
  expect labels_of("1111111..1__15555555") == "fffffffsssssffffff"
  expect labels_of("1111111..1________1") == "fffffffbbbb"
}

test "a short loss that leads into a jump isn't looking time, even if its samples were dropped" {
  loss = each(".......", "_______")
  expect analyzed(sketch("11111111{loss}15555555")).fixations[0].duration <= 80_000
  expect analyzed(sketch("99999999111{loss}15555555555")).fixations.map(row => row.center.x)
    == [900.0, 500.0]
}

test "the eyelid's movement and a glimpse between losses belong to the blink" {
  expect labels_of("111111135........531111111") == "ffffffbbbbbbbbbbbbbbffffff"
  expect labels_of("........111........") == "bbbbbbbbbbbbbbbbbbb"
}

test "a blink holds all of the eyelid's movement, even if the lid pauses" {
  expect labels_of("11111113555........1111111") == "ffffffbbbbbbbbbbbbbfffffff"
  expect labels_of("1111111........55531111111") == "fffffffbbbbbbbbbbbbbffffff"
  expect labels_of("1111111........1355579........1111111")
    == "fffffffbbbbbbbbbbbbbbbbbbbbbbbfffffff"
}

test "a trial of one position has no speed, but is no blink unless some of it is missing" {
  expect labels_of("1") == "s"
  expect labels_of("1", Settings { min_fixation: 0 }) == "s"
  expect labels_of("1_") == "b"
  expect labels_of(".") == "b"
}

test "the table has each fixation's samples, times and center" {
  expect analyzed(sketch("..1111111555..5__55"), regions: []).fixations == [
    Fixation {
      first_sample: 2,
      end_sample: 8,
      start: 20_000,
      duration: 60_000,
      center: Point { x: 100.0, y: 540.0 },
      region: none,
      is_wide: false,
    },
    Fixation {
      first_sample: 10,
      end_sample: 17,
      start: 100_000,
      duration: 90_000,
      center: Point { x: 500.0, y: 540.0 },
      region: none,
      is_wide: false,
    },
  ]
}

test "a tracker's code for no data doesn't move a fixation's center" {
  code = each(-32768.0, 1e8, F64.infinity(), F64.nan())
  (x, y) = each((code, code), (code, 900.0), (900.0, code))
  var samples = Samples { period: 10_000 }
  samples.add(100.0, 540.0)
  for _ in 0..5 { samples.add(x, y) }
  samples.add(101.0, 541.0)

  rows = analyze(samples.trial(), [], Settings {}).fixations
  expect rows.map(row => (row.duration, row.center)) == [(70_000, Point { x: 100.5, y: 540.5 })]
}

test "looking time is totaled by region, over every visit" {
  regions =
    [0.0, 300.0, 600.0].map(left => Region { left, top: 0.0, right: left + 300.0, bottom: 1080.0 })
  analysis = analyze(sketch("1111111777777779999999922222222").trial(), regions, Settings {})
  expect analysis.fixations.map(row => row.region) == [some(0), some(2), none, some(0)]
  expect analysis.looking_times
    == LookingTimes { by_region: [130_000, 0, 60_000], elsewhere: 60_000 }
}

test "empty samples and dropped ones both count as missing" {
  analysis = analyzed(sketch("11..11___1"))
  expect analysis.length == 100_000 and analysis.missing_time == 50_000
}

test "a sample that's up to half a period late is only jitter" {
  var samples = sketch("1")
  samples.end = 15_000
  expect analyze(samples.trial(), [], Settings {}).missing_time == 0
  samples.end = 15_001
  expect analyze(samples.trial(), [], Settings {}).missing_time == 5_001
}
