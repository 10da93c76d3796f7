// Outlines lie on a grid of whole numbers, so that every question about them has an exact answer.
import ./vector { Vector }

pub const steps_per_pixel = 100

// A length in steps of the grid.
pub type Steps = Int where it >= 0

pub data Point { x: Int, y: Int }

pub fn Point.nearest(place: Vector) -> Point {
  Point { x: to_steps(place.x), y: to_steps(place.y) }
}

pub fn Point.place(self) -> Vector { Vector { x: to_pixels(@x), y: to_pixels(@y) } }

pub fn to_pixels(steps: Int) -> F64 { F64(steps) / F64(steps_per_pixel) }

fn to_steps(pixels: F64) -> Int {
  (pixels * F64(steps_per_pixel)).round().to_int() else panic("a coordinate isn't finite")
}

// Twice the area of a triangle. It's positive if the corners go clockwise on the screen.
pub fn turn(a: Point, b: Point, c: Point) -> Int {
  (b.x - a.x) * (c.y - a.y) - (b.y - a.y) * (c.x - a.x)
}

// Whether a line passes to the right of a point: 1 if it does so going down, and -1 going up.
pub fn passing(start: Point, end: Point, point: Point) -> Int {
  claim result == exact_passing(start, end, point)

  if start.y <= point.y {
    if point.y < end.y and turn(start, end, point) > 0 { 1 } else { 0 }
  } else {
    if end.y <= point.y and turn(start, end, point) < 0 { -1 } else { 0 }
  }
}

spec fn exact_passing(start: Point, end: Point, point: Point) -> Int {
  side = (end.x - start.x) * (point.y - start.y) - (end.y - start.y) * (point.x - start.x)
  if start.y <= point.y < end.y and side > 0 { return 1 }
  if end.y <= point.y < start.y and side < 0 { return -1 }
  0
}

pub spec fn passings(path: [Point], first: Int, last: Int, point: Point) -> Int {
  if not (0 <= first <= last < path.size) { return 0 }
  range_list(first, last).sum(i => exact_passing(path[i], path[i + 1], point))
}

// What a stretch of a path adds to the number of times that the path winds around a point. A point
// is inked if an outline's loops, taken together, wind around it.
pub fn winding_between(path: [Point], first: Int, last: Int, point: Point) -> Int {
  require 0 <= first <= last < path.size
  claim result == passings(path, first, last, point)

  var total = 0
  for i in first..last { total += passing(path[i], path[i + 1], point) }
  total
}

// A stretch that's wholly above or below a point doesn't pass it.
pub proof fn passes_only_its_rows(
  path: [Point],
  first: Int,
  last: Int,
  point: Point,
  top: Int,
  bottom: Int,
) {
  require 0 <= first <= last < path.size
  require every i in first..=last { top <= path[i].y <= bottom }
  require point.y < top or point.y > bottom
  claim passings(path, first, last, point) == 0
}

// A stretch passes a point in the same way, whichever path it's part of.
pub proof fn passes_as_its_copy(
  path: [Point],
  first: Int,
  other: [Point],
  from: Int,
  count: Int,
  point: Point,
) {
  require 0 <= count and 0 <= first < path.size - count and 0 <= from < other.size - count
  require path[first..=first + count] == other[from..=from + count]
  claim passings(path, first, first + count, point) == passings(other, from, from + count, point)

  if count > 0 {
    passes_as_its_copy(path, first, other, from, count - 1, point)
  }
}

pub fn winding(path: [Point], point: Point) -> Int {
  claim result == passings(path, 0, path.size - 1, point)

  if path.is_empty() { 0 } else { winding_between(path, 0, path.size - 1, point) }
}
