// Where lines cross and touch.
import ./bounds { Bounds }
import ./grid { Point, turn }

pub data Line { start: Point, end: Point }

pub fn lines_of(path: [Point]) -> List<Line> {
  List.filled_by(max(path.size - 1, 0), i => Line { start: path[i], end: path[i + 1] })
}

// The nearest point of the grid to each place where one line passes right through another.
pub fn crossings(lines: [Line]) -> List<Point> {
  sorted = lines.sorted_by(line => min(line.start.x, line.end.x))
  boxes = sorted.map(line => Bounds.between(line.start, line.end))
  var found = List<Point>()
  for i, box in boxes {
    for j in i + 1..boxes.size {
      if boxes[j].left > box.right { break }
      if boxes[j].top > box.bottom or boxes[j].bottom < box.top { continue }
      if crossing(sorted[i], sorted[j]) is some(point) { found.push(point) }
    }
  }

  found
}

fn crossing(a: Line, b: Line) -> Point? {
  (before, after) = (turn(b.start, b.end, a.start), turn(b.start, b.end, a.end))
  if not are_opposite(before, after) { return none }
  if not are_opposite(turn(a.start, a.end, b.start), turn(a.start, a.end, b.end)) { return none }

  (part, whole) = (before.abs(), before.abs() + after.abs())
  Point {
    x: a.start.x + (2 * (a.end.x - a.start.x) * part + whole).floor_div(2 * whole),
    y: a.start.y + (2 * (a.end.y - a.start.y) * part + whole).floor_div(2 * whole),
  }
}

pub fn are_opposite(a: Int, b: Int) -> Bool { (a < 0 and b > 0) or (a > 0 and b < 0) }

// Whether two paths have any point in common.
pub fn touches(path: [Point], other: [Point]) -> Bool {
  box = Bounds.around(path)
  for i in 1..other.size {
    if not box.overlaps(Bounds.between(other[i - 1], other[i])) { continue }
    for j in 1..path.size {
      if meet(path[j - 1], path[j], other[i - 1], other[i]) { return true }
    }
  }

  false
}

fn meet(a: Point, b: Point, c: Point, d: Point) -> Bool {
  Bounds.between(a, b).overlaps(Bounds.between(c, d))
    and turn(a, b, c).sign() * turn(a, b, d).sign() <= 0
    and turn(c, d, a).sign() * turn(c, d, b).sign() <= 0
}

test "paths touch even where they don't cross" {
  floor = [Point { x: 0, y: 0 }, Point { x: 10, y: 0 }]
  expect touches(floor, [Point { x: 5, y: 0 }, Point { x: 5, y: 9 }])
  expect not touches(floor, [Point { x: 5, y: 1 }, Point { x: 5, y: 9 }])
  expect not touches(floor, [Point { x: 11, y: 0 }, Point { x: 20, y: 0 }])
}
