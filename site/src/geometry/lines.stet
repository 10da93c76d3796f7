// Where lines cross, and whether they come near.
import ./bounds { Bounds }
import ./grid { Point, Steps, turn }
import ./nearness { is_near_line }

pub data Line { start: Point, end: Point }

pub fn lines_of(path: [Point]) -> List<Line> {
  claim result.size == max(path.size - 1, 0)
  claim every i, line in result { line == Line { start: path[i], end: path[i + 1] } }

  List.filled_by(max(path.size - 1, 0), i => Line { start: path[i], end: path[i + 1] })
}

// How far a point is to the right of a line, times the line's length.
spec fn side(line: Line, point: Point) -> Int {
  (line.end.x - line.start.x) * (point.y - line.start.y)
    - (line.end.y - line.start.y) * (point.x - line.start.x)
}

spec fn straddles(line: Line, other: Line) -> Bool {
  (before, after) = (side(other, line.start), side(other, line.end))
  before < 0 < after or after < 0 < before
}

pub spec fn do_cross(a: Line, b: Line) -> Bool {
  opaque
  straddles(a, b) and straddles(b, a)
}

// The point is within half a step, each way, of the spot on `line` where `other` cuts it.
spec fn is_at_cut(point: Point, line: Line, other: Line) -> Bool {
  part = side(other, line.start).abs()
  whole = part + side(other, line.end).abs()
  across = (point.x - line.start.x) * whole - (line.end.x - line.start.x) * part
  down = (point.y - line.start.y) * whole - (line.end.y - line.start.y) * part
  2 * across.abs() <= whole and 2 * down.abs() <= whole
}

pub spec fn is_at_crossing(point: Point, a: Line, b: Line) -> Bool {
  opaque
  is_at_cut(point, a, b) or is_at_cut(point, b, a)
}

spec fn is_found(points: [Point], a: Line, b: Line) -> Bool {
  if do_cross(a, b) {
    any point in points { is_at_crossing(point, a, b) }
  } else {
    true
  }
}

spec fn box_of(line: Line) -> Bounds { Bounds.between(line.start, line.end) }

proof fn cross_only_where_boxes_overlap(a: Line, b: Line) {
  about do_cross(a, b)
  claim if do_cross(a, b) { box_of(a).overlaps(box_of(b)) }

  if not do_cross(a, b) { return }
  spec (p, q, r, s) = (side(b, a.start), side(b, a.end), side(a, b.start), side(a, b.end))

  // The crossing is a weighted mean of one line's ends, and also of the other's.
  prove p - q == s - r and a.end.x * p - a.start.x * q == b.start.x * s - b.end.x * r
  if p > 0 {
    means_meet(a.end.x, a.start.x, p, -q, b.start.x, b.end.x, s, -r)
    means_meet(a.end.y, a.start.y, p, -q, b.start.y, b.end.y, s, -r)
  } else {
    means_meet(a.end.x, a.start.x, -p, q, b.start.x, b.end.x, -s, r)
    means_meet(a.end.y, a.start.y, -p, q, b.start.y, b.end.y, -s, r)
  }
}

// Two ranges overlap if a weighted mean of one's ends equals one of the other's.
proof fn means_meet(a: Int, b: Int, p: Int, q: Int, c: Int, d: Int, r: Int, s: Int) {
  require p > 0, q > 0, r > 0, s > 0, p + q == r + s, a * p + b * q == c * r + d * s
  claim min(a, b) <= max(c, d) and min(c, d) <= max(a, b)
}

// The nearest point of the grid to each place where one line passes right through another.
pub fn crossings(lines: [Line]) -> List<Point> {
  // No crossing is missed, though most pairs are never compared.
  claim every a in lines {
    every b in lines { is_found(result, a, b) }
  }

  sorted = lines.sorted_by(line => min(line.start.x, line.end.x))
  boxes = sorted.map(line => Bounds.between(line.start, line.end))
  var found = List<Point>()
  for i, box in boxes {
    invariant every k in 0..i {
      every m in k + 1..sorted.size { is_found(found, sorted[k], sorted[m]) }
    }

    for j in i + 1..boxes.size {
      if boxes[j].left > box.right { break }
      if boxes[j].top > box.bottom or boxes[j].bottom < box.top { continue }
      if crossing(sorted[i], sorted[j]) is some(point) { found.push(point) }
    }
  }

  found
}

fn crossing(a: Line, b: Line) -> Point? {
  claim (result is not none) == do_cross(a, b)
  claim if result is some(point) { is_at_crossing(point, a, b) }

  (before, after) = (turn(b.start, b.end, a.start), turn(b.start, b.end, a.end))
  if not are_opposite(before, after) { return none }
  if not are_opposite(turn(a.start, a.end, b.start), turn(a.start, a.end, b.end)) { return none }

  (part, whole) = (before.abs(), before.abs() + after.abs())
  Point {
    x: a.start.x + (2 * (a.end.x - a.start.x) * part + whole).floor_div(2 * whole),
    y: a.start.y + (2 * (a.end.y - a.start.y) * part + whole).floor_div(2 * whole),
  }
}

pub fn are_opposite(a: Int, b: Int) -> Bool { (a < 0 and b > 0) or (a > 0 and b < 0) }

// Whether two paths cross, or come within `reach` of each other. The other may be a single point.
pub fn comes_near(path: [Point], other: [Point], reach: Steps) -> Bool {
  box = Bounds.around(path).grown(reach)
  for i, end in other {
    far = Line { start: other[max(i - 1, 0)], end }
    around = Bounds.between(far.start, far.end)
    if not box.overlaps(around) { continue }
    for j in 1..path.size {
      line = Line { start: path[j - 1], end: path[j] }
      if not around.grown(reach).overlaps(Bounds.between(line.start, line.end)) { continue }
      if crossing(line, far) is not none
          or ends_near(line, far, reach)
          or ends_near(far, line, reach) {
        return true
      }
    }
  }

  false
}

fn ends_near(line: Line, other: Line, reach: Steps) -> Bool {
  is_near_line(line.start, other.start, other.end, reach)
    or is_near_line(line.end, other.start, other.end, reach)
}

test "paths come near where they cross, and where one ends beside the other" {
  floor = [Point { x: 0, y: 0 }, Point { x: 100, y: 0 }]
  expect comes_near(floor, [Point { x: 50, y: -90 }, Point { x: 50, y: 90 }], 2)
  expect comes_near(floor, [Point { x: 50, y: 2 }, Point { x: 50, y: 90 }], 2)
  expect not comes_near(floor, [Point { x: 50, y: 3 }, Point { x: 50, y: 90 }], 2)
  expect comes_near(floor, [Point { x: 102, y: 0 }], 2)
}
