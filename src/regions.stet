// The parts of the screen that looking time is totaled by.
import ./problem { Problem }
import ./screen { Point }

// A rectangle, in pixels. It has its left and top edges but not the other two, so a point on the
// line between two menu items is in just one.
pub data Region { left: F64, top: F64, right: F64, bottom: F64 }

pub fn check_regions(regions: [Region]) fails Problem {
  claim succeeds
    == every region in regions { region.left < region.right and region.top < region.bottom }

  for i, region in regions {
    if not (region.left < region.right and region.top < region.bottom) { fail :bad_region(i) }
  }
}

// Whether `found` is the first region that holds `point`, or is none because no region does.
pub spec fn is_region_of(regions: [Region], point: Point, found: Size?) -> Bool {
  earlier = found else regions.size
  (found is none or earlier < regions.size) and every i, region in regions {
    holds = region.left <= point.x < region.right and region.top <= point.y < region.bottom
    if i <= earlier { holds == (i == earlier) }
  }
}

pub fn find_region(regions: [Region], point: Point) -> Size? {
  claim is_region_of(regions, point, result)

  regions.find_where(region => region.has(point))
}

fn Region.has(self, point: Point) -> Bool {
  @left <= point.x < @right and @top <= point.y < @bottom
}
