// How far one path strays from another. Nothing here is rounded.
import ./grid { Point, Steps, turn }

// The spot that's `part` out of `whole` of the way along a line is within `reach` of a point.
spec fn is_spot_near(
  point: Point,
  start: Point,
  end: Point,
  part: Int,
  whole: Int,
  reach: Int,
) -> Bool {
  across = (point.x - start.x) * whole - (end.x - start.x) * part
  down = (point.y - start.y) * whole - (end.y - start.y) * part
  0 <= part <= whole
    and whole > 0
    and across * across + down * down <= reach * reach * whole * whole
}

// A line's nearest spot to a point is one of its ends, or else the foot of the perpendicular.
spec fn has_spot_near(point: Point, start: Point, end: Point, reach: Int) -> Bool {
  (dx, dy) = (end.x - start.x, end.y - start.y)
  foot = dx * (point.x - start.x) + dy * (point.y - start.y)
  is_spot_near(point, start, end, 0, 1, reach)
    or is_spot_near(point, start, end, 1, 1, reach)
    or is_spot_near(point, start, end, foot, dx * dx + dy * dy, reach)
}

fn dot(origin: Point, a: Point, b: Point) -> Int {
  (a.x - origin.x) * (b.x - origin.x) + (a.y - origin.y) * (b.y - origin.y)
}

pub fn is_near_line(point: Point, start: Point, end: Point, reach: Steps) -> Bool {
  claim if result { has_spot_near(point, start, end, reach) }

  along = dot(start, end, point)
  length_squared = dot(start, end, end)
  if along <= 0 { return dot(start, point, point) <= reach * reach }
  if along >= length_squared { return dot(end, point, point) <= reach * reach }

  // The first test turns away a far point before its square could overflow.
  aside = turn(start, end, point).abs()
  proof foot_is_near(point.x - start.x, point.y - start.y, end.x - start.x, end.y - start.y, reach)
  aside <= reach * ((end.x - start.x).abs() + (end.y - start.y).abs())
    and aside * aside <= reach * reach * length_squared
}

// The distance from (x, y) to the line along (dx, dy) is its distance to the perpendicular's foot.
proof fn foot_is_near(x: Int, y: Int, dx: Int, dy: Int, reach: Int) {
  spec part = dx * x + dy * y
  spec whole = dx * dx + dy * dy
  spec aside = dx * y - dy * x
  spec across = x * whole - dx * part
  spec down = y * whole - dy * part
  claim if aside * aside <= reach * reach * whole {
    across * across + down * down <= reach * reach * whole * whole
  }

  // This is Lagrange's identity.
  prove across * across + down * down == aside * aside * whole
}

pub spec fn is_near_path(point: Point, path: [Point], reach: Int) -> Bool {
  any i in 0..path.size - 1 { has_spot_near(point, path[i], path[i + 1], reach) }
}

// Whether all the points lie within `reach` of the path, and in the order that it passes them.
pub fn follows(points: [Point], path: [Point], reach: Steps) -> Bool {
  require path.size >= 2
  claim if result {
    every point in points { is_near_path(point, path, reach) }
  }

  var at = 0
  for point in points {
    while not is_near_line(point, path[at], path[at + 1], reach) {
      at += 1
      if at == path.size - 1 { return false }
    }
  }

  true
}
