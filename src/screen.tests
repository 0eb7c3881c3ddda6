// The eye is as far from the center as the side edges are, and the pixels aren't square.
const wide = Screen {
  width_px: 1000,
  height_px: 400,
  width_mm: 600.0,
  height_mm: 600.0,
  distance_mm: 300.0,
}

fn degrees(x0: F64, y0: F64, x1: F64, y1: F64) -> F64 {
  wide.degrees_between(Point { x: x0, y: y0 }, Point { x: x1, y: y1 })
}

test "angles match the geometry" {
  expect degrees(500.0, 200.0, 1000.0, 200.0).is_near(45.0, 1e-9)
  expect degrees(500.0, 200.0, 500.0, 0.0).is_near(45.0, 1e-9)
  expect degrees(0.0, 200.0, 1000.0, 200.0).is_near(90.0, 1e-9)
  expect degrees(1000.0, 200.0, 500.0, 0.0).is_near(60.0, 1e-9)
  expect degrees(0.0, 0.0, 1000.0, 400.0).is_near(109.4712206345, 1e-9)
  expect degrees(123.0, 45.0, 123.0, 45.0) == 0.0
}

test "a tiny step at 45 degrees spans half the angle of one at the center" {
  at_center = degrees(500.0, 200.0, 500.001, 200.0)
  expect at_center.is_near((0.0006 / 300.0).to_degrees(), 1e-12)
  expect degrees(1000.0, 200.0, 1000.001, 200.0).is_near(at_center / 2.0, 1e-9)
}

test "a tracker's codes for no data aren't positions" {
  code = each(F64.nan(), F64.infinity(), -32768.0, 1e8)
  expect not wide.is_plausible(Point { x: code, y: 0.0 })
  expect not wide.is_plausible(Point { x: 0.0, y: code })
}

test "a look past the edge is a position" {
  expect wide.is_plausible(Point { x: -1000.0, y: 800.0 })
  expect wide.is_plausible(Point { x: 2000.0, y: -400.0 })
}

test "a position is at most one whole screen past each edge" {
  expect not wide.is_plausible(Point { x: each(-1000.001, 2000.001), y: 0.0 })
  expect not wide.is_plausible(Point { x: 0.0, y: each(-400.001, 800.001) })
}

test "a screen's lengths run from 1 mm to 1 km" {
  (mm, is_allowed) = each((0.999, false), (1.0, true), (1e6, true), (1_000_000.001, false))
  expect Screen { ..wide, width_mm: mm }.is_valid() == is_allowed
  expect Screen { ..wide, height_mm: mm }.is_valid() == is_allowed
  expect Screen { ..wide, distance_mm: mm }.is_valid() == is_allowed
}

test "the widest angle is a number, on the most extreme screens that are allowed" {
  pixels = each(1, Int.max_value())
  screen = Screen {
    width_px: pixels,
    height_px: pixels,
    width_mm: each(1.0, 1e6),
    height_mm: each(1.0, 1e6),
    distance_mm: each(1.0, 1e6),
  }

  (low, high) = (-F64(pixels), 2.0 * F64(pixels))
  expect screen.is_valid()
  expect 0.0 < screen.degrees_between(Point { x: low, y: low }, Point { x: high, y: high }) < 180.0
  expect 0.0 < screen.degrees_between(Point { x: low, y: high }, Point { x: high, y: high }) < 180.0
}

// The proof that a still eye is in a fixation takes this as given.
test "the angle from any position to itself is 0" (across: u16, down: u16, pixels: u16) {
  screen = Screen {
    width_px: Int(pixels) + 1,
    height_px: each(1, 1080, Int.max_value()),
    width_mm: each(1.0, 528.0, 1e6),
    height_mm: each(1.0, 297.0, 1e6),
    distance_mm: each(1.0, 600.0, 1e6),
  }

  point = Point {
    x: F64(screen.width_px) * (F64(across) / 21_845.0 - 1.0),
    y: F64(screen.height_px) * (F64(down) / 21_845.0 - 1.0),
  }

  expect screen.is_plausible(point) and screen.degrees_between(point, point) == 0.0
}

test "a screen needs real sizes" {
  bad = each(0.0, -1.0, 0.6, 1e300, F64.nan())
  expect wide.is_valid()
  expect not Screen { ..wide, width_mm: bad }.is_valid()
  expect not Screen { ..wide, height_mm: bad }.is_valid()
  expect not Screen { ..wide, distance_mm: bad }.is_valid()
  expect not Screen { ..wide, width_px: 0 }.is_valid()
  expect not Screen { ..wide, height_px: 0 }.is_valid()
}
