const menu = [
  Region { left: 0.0, top: 0.0, right: 100.0, bottom: 50.0 },
  Region { left: 0.0, top: 50.0, right: 100.0, bottom: 100.0 },
  Region { left: 0.0, top: 0.0, right: 200.0, bottom: 100.0 },  // The panel behind those two.
]

fn region_at(x: F64, y: F64) -> Size? { find_region(menu, Point { x, y }) }

test region_at {
  0.0, 0.0    => some(0)
  99.9, 49.9  => some(0)
  50.0, 50.0  => some(1)
  100.0, 50.0 => some(2)
  200.0, 50.0 => none
  50.0, 100.0 => none
  -0.1, 0.0   => none
}

test "a region that could hold nothing is refused" {
  bad = each(0.0, -5.0, F64.nan())
  expect check_regions([menu[0], Region { ..menu[0], right: bad }]) fails :bad_region(1)
  expect check_regions([Region { ..menu[0], bottom: bad }]) fails :bad_region(0)
}
