// Turns positions on the screen into visual angles.

// The display, and how far the eye is from its center. The eye faces that center squarely.
// Positions are in pixels from the top left corner.
pub data Screen { width_px: Int, height_px: Int, width_mm: F64, height_mm: F64, distance_mm: F64 }

pub data Point { x: F64, y: F64 }

// A millimeter to a kilometer covers any display, and keeps the products in an angle finite.
fn is_length(mm: F64) -> Bool { 1.0 <= mm <= 1_000_000.0 }

pub fn Screen.is_valid(self) -> Bool {
  @width_px > 0
    and @height_px > 0
    and is_length(@width_mm)
    and is_length(@height_mm)
    and is_length(@distance_mm)
}

// Returns whether a tracker could have measured this point. People do look past the edge, but a
// point more than a whole screen beyond it is a code for "no data", such as -32768 or NaN.
pub fn Screen.is_plausible(self, point: Point) -> Bool {
  (width, height) = (F64(@width_px), F64(@height_px))
  -width <= point.x <= 2.0 * width and -height <= point.y <= 2.0 * height
}

// Returns how many degrees the eye turns to look from one point to another. A pixel near the edge
// spans a smaller angle than one at the center, so this compares the two lines of sight.
pub fn Screen.degrees_between(self, from: Point, to: Point) -> F64 {
  (a, b, depth) = (@mm_from_center(from), @mm_from_center(to), @distance_mm)
  (dx, dy, twist) = ((b.x - a.x) * depth, (b.y - a.y) * depth, a.x * b.y - a.y * b.x)
  cross = (dx * dx + dy * dy + twist * twist).sqrt()
  dot = a.x * b.x + a.y * b.y + depth * depth

  // The arccosine of the dot product would lose the tiny angles that noise is made of.
  cross.atan2(dot).to_degrees()
}

fn Screen.mm_from_center(self, point: Point) -> Point {
  Point {
    x: (point.x / F64(@width_px) - 0.5) * @width_mm,
    y: (point.y / F64(@height_px) - 0.5) * @height_mm,
  }
}
