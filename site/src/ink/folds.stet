// Resolves the track's folds and crossings, leaving only the edge between ink and paper.
import ../geometry/grid { Point, passing, turn }
import ../geometry/lines { Line }
import ../geometry/nearness { follows }
import ../outline/contour { Edge }
import ./snap { Fragment }

// Fragments are filed in bands this many steps high, so that a ray meets only a few of them.
const band_height = 100

// Rounding can pinch a speck of paper off the tip of a narrow gap. A hole counts as such a speck if
// it's no more than this many steps wide on average, and nowhere wider than the least tolerance.
const widest_speck = 3.0
const widest_part_of_speck = 10

// Each loop has the ink on its right, and none of them cross.
pub fn edges(track: [Line]) -> List<Edge> {
  loops(border(snap.fragments(track))).filter(edge => not is_speck(edge))
}

// The fragments that have ink on just one side.
fn border(fragments: [Fragment]) -> List<Line> {
  // Everything is doubled, which puts a fragment's middle on the grid.
  var bands = Map<Int, List<Fragment>>()
  for fragment in fragments {
    twice = Fragment { ..fragment, start: doubled(fragment.start), end: doubled(fragment.end) }
    for band in band_of(twice.start)..=band_of(twice.end) {
      bands.get_or_insert(band, []).push(twice)
    }
  }

  var lines = List<Line>()
  for fragment in fragments {
    Fragment { start, end, times } = fragment
    middle = Point { x: start.x + end.x, y: start.y + end.y }
    band = bands.get(band_of(middle)) else panic("a fragment is in the band of its own middle")
    coats = band.sum(other => other.times * passing(other.start, other.end, middle))

    // A fragment goes down, or else to the right. The ray counts the coats just east of one that
    // goes down, which is its left side, and just south of a level one, which is its right.
    left = if start.y == end.y { coats - times } else { coats }
    right = left + times
    if right > 0 and left <= 0 { lines.push(Line { start, end }) }
    if left > 0 and right <= 0 { lines.push(Line { start: end, end: start }) }
  }

  lines
}

fn doubled(point: Point) -> Point { Point { x: 2 * point.x, y: 2 * point.y } }
fn band_of(point: Point) -> Int { point.y.floor_div(band_height) }

// Joins lines end to start. Where several leave one point, the one that turns furthest to the left
// is taken, so that each loop goes around just one patch of paper.
fn loops(lines: [Line]) -> List<Edge> {
  var exits = Map<Point, List<Point>>()
  for line in lines { exits.get_or_insert(line.start, []).push(line.end) }

  var found = List<Edge>()
  for line in lines {
    if not take_exit(edit exits, line.start, line.end) { continue }
    var path: List<Point> = [line.start, line.end]
    while path[path.size - 1] != line.start {
      (from, at) = (path[path.size - 2], path[path.size - 1])
      next =
        exits.get(at)?.min_by(exit => bend(from, at, exit)) else panic("the border isn't closed")
      _ = take_exit(edit exits, at, next)
      path.push(next)
    }

    found.push(path)
  }

  found
}

// Returns false if it has already been taken.
fn take_exit(edit exits: Map<Point, List<Point>>, at: Point, exit: Point) -> Bool {
  edit ends = exits.get_or_insert(at, [])
  _ = ends.swap_remove(ends.find(exit) else return false)
  true
}

// The angle that a path turns through at a point, which is positive to the right.
fn bend(from: Point, at: Point, to: Point) -> F64 {
  (before, after) = (at.place() - from.place(), to.place() - at.place())
  before.cross(after).atan2(before.dot(after))
}

fn is_speck(edge: Edge) -> Bool {
  var twice_area = 0, perimeter = 0.0
  for i in 1..edge.size {
    twice_area += turn(edge[0], edge[i - 1], edge[i])
    perimeter += F64(edge[i].x - edge[i - 1].x).hypot(F64(edge[i].y - edge[i - 1].y))
  }

  F64(twice_area.abs()) <= widest_speck * perimeter and is_narrow_throughout(edge)
}

// Whether the two ways around a loop, from one of its far ends to the other, stay side by side.
fn is_narrow_throughout(edge: Edge) -> Bool {
  first = furthest_from_start(edge)
  turned = edge[first..edge.size - 1] + edge[..=first]
  last = furthest_from_start(turned)
  (out, back) = (turned[..=last], turned[last..].reversed())
  follows(out, back, widest_part_of_speck) and follows(back, out, widest_part_of_speck)
}

fn furthest_from_start(path: [Point]) -> Int {
  distances = path.map(point => point.place().distance_to(path[0].place()))
  distances.find(distances.max() else 0.0) else panic("a path has points")
}
