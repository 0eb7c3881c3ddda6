// Checks which fixations are wide, and so may be looks that were merged.
import ../src/screen { Point }
import ../src/settings { Settings }
import ../src/sketch { at, monitor, recorded, sketch }
import ./helpers { analyzed }

// The two places are about 1.6 degrees apart.
test "a fixation is wide once over a quarter of its positions are far from its center" {
  (near, far, is_wide) = each((30, 10, false), (29, 11, true))
  samples = recorded([at(near, 960.0), at(far, 1020.0)])
  rows = analyzed(samples, Settings { min_threshold: 200.0 }).fixations
  expect rows.map(row => (row.duration, row.center.x, row.is_wide)) == [(400_000, 960.0, is_wide)]
}

// Whether each fixation of a sketch is wide, under a threshold that nothing passes.
fn widths(line: Str, max_radius: F64 = 1.0) -> List<Bool> {
  analyzed(sketch(line), Settings { min_threshold: 1e6, max_radius }).fixations
    .map(row => row.is_wide)
}

test "a stray position counts toward a fixation's width, and an empty sample doesn't" {
  expect widths("1191191") == [true]
  expect widths("111...1122") == [true]
  expect widths("111...11122") == [false]
}

test "a position that's exactly `max_radius` from the center isn't far" {
  limit = monitor.degrees_between(Point { x: 100.0, y: 540.0 }, Point { x: 200.0, y: 540.0 })
  expect widths("111122", max_radius: limit) == [false]
  expect widths("111122", max_radius: limit - 1e-9) == [true]
  expect widths("111111", max_radius: 0.0) == [false]
}
