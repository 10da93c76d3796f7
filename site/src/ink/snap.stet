// Cuts lines where they cross, by snap rounding. Each end and each crossing makes its cell of the
// grid a stop, and a line is bent through the middle of every stop that it passes. The parts then
// meet only at their ends, or coincide exactly, whatever the lines were.
import ../geometry/bounds { Bounds }
import ../geometry/grid { Point, turn }
import ../geometry/lines { Line, are_opposite, crossings }

// A part of the track that nothing crosses. It's traveled `times` more often forward than back.
pub data Fragment { start: Point, end: Point, times: Int }

pub fn fragments(lines: [Line]) -> List<Fragment> {
  // The lines make closed loops, so each end is another line's start.
  var stops = Set.of(lines.map(line => line.start) + crossings(lines)).into_list()
  stops.sort_by(stop => stop.x)

  var tally = Map<(Point, Point), Int>()
  for line in lines {
    route = route_of(line, stops)
    for i in 1..route.size {
      (a, b) = (route[i - 1], route[i])
      if a.y < b.y or (a.y == b.y and a.x < b.x) {
        tally.get_or_insert((a, b), 0) += 1
      } else {
        tally.get_or_insert((b, a), 0) -= 1
      }
    }
  }

  var found = List<Fragment>()
  for ends, times in tally {
    if times != 0 { found.push(Fragment { start: ends.0, end: ends.1, times }) }
  }

  found
}

// The stops that a line passes, from its start to its end. They're given in order of x.
fn route_of(line: Line, stops: [Point]) -> List<Point> {
  box = Bounds.between(line.start, line.end)
  var route = List<Point>()
  for stop in stops[stops.partition_point(point => point.x < box.left)..] {
    if stop.x > box.right { break }
    if box.has(stop) and passes(line, stop) { route.push(stop) }
  }

  route.sort_by(stop => (stop.x - line.start.x).abs() + (stop.y - line.start.y).abs())
  route
}

// Whether a line enters a point's cell. Of a cell's corners, only the top left belongs to it.
fn passes(line: Line, cell: Point) -> Bool {
  (dx, dy) = (line.end.x - line.start.x, line.end.y - line.start.y)
  aside = 2 * turn(line.start, line.end, cell)
  aside.abs() < dx.abs() + dy.abs() or (are_opposite(dx, dy) and aside == dx - dy)
}
