// Where lines cross, and whether they come near.
import ./bounds { Bounds }
import ./grid { Point, Steps, turn }
import ./nearness { is_near_line }

pub data Line { start: Point, end: Point }

pub fn lines_of(path: [Point]) -> List<Line> {
  List.filled_by(max(path.size - 1, 0), i => Line { start: path[i], end: path[i + 1] })
}

// The nearest point of the grid to each place where one line passes right through another.
pub fn crossings(lines: [Line]) -> List<Point> {
  sorted = lines.sorted_by(line => min(line.start.x, line.end.x))
  boxes = sorted.map(line => Bounds.between(line.start, line.end))
  var found = List<Point>()
  for i, box in boxes {
    for j in i + 1..boxes.size {
      if boxes[j].left > box.right { break }
      if boxes[j].top > box.bottom or boxes[j].bottom < box.top { continue }
      if crossing(sorted[i], sorted[j]) is some(point) { found.push(point) }
    }
  }

  found
}

fn crossing(a: Line, b: Line) -> Point? {
  (before, after) = (turn(b.start, b.end, a.start), turn(b.start, b.end, a.end))
  if not are_opposite(before, after) { return none }
  if not are_opposite(turn(a.start, a.end, b.start), turn(a.start, a.end, b.end)) { return none }

  (part, whole) = (before.abs(), before.abs() + after.abs())
  Point {
    x: a.start.x + (2 * (a.end.x - a.start.x) * part + whole).floor_div(2 * whole),
    y: a.start.y + (2 * (a.end.y - a.start.y) * part + whole).floor_div(2 * whole),
  }
}

pub fn are_opposite(a: Int, b: Int) -> Bool { (a < 0 and b > 0) or (a > 0 and b < 0) }

// Whether two paths cross, or come within `reach` of each other. The other may be a single point.
pub fn comes_near(path: [Point], other: [Point], reach: Steps) -> Bool {
  box = Bounds.around(path).grown(reach)
  for i, end in other {
    far = Line { start: other[max(i - 1, 0)], end }
    around = Bounds.between(far.start, far.end)
    if not box.overlaps(around) { continue }
    for j in 1..path.size {
      line = Line { start: path[j - 1], end: path[j] }
      if not around.grown(reach).overlaps(Bounds.between(line.start, line.end)) { continue }
      if crossing(line, far) is not none
          or ends_near(line, far, reach)
          or ends_near(far, line, reach) {
        return true
      }
    }
  }

  false
}

fn ends_near(line: Line, other: Line, reach: Steps) -> Bool {
  is_near_line(line.start, other.start, other.end, reach)
    or is_near_line(line.end, other.start, other.end, reach)
}

test "paths come near where they cross, and where one ends beside the other" {
  floor = [Point { x: 0, y: 0 }, Point { x: 100, y: 0 }]
  expect comes_near(floor, [Point { x: 50, y: -90 }, Point { x: 50, y: 90 }], 2)
  expect comes_near(floor, [Point { x: 50, y: 2 }, Point { x: 50, y: 90 }], 2)
  expect not comes_near(floor, [Point { x: 50, y: 3 }, Point { x: 50, y: 90 }], 2)
  expect comes_near(floor, [Point { x: 102, y: 0 }], 2)
}
