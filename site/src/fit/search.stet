// Looks for the outline that takes the fewest points.
import json { Json }
import ../geometry/grid { Point, Steps, to_pixels }
import ../geometry/lines { comes_near }
import ../outline/contour {
  Contour, Edge, Shortcut, contour_winding, edge_winding, is_same_loop, is_within, simplify, spares,
  winds_alike,
}
import ../outline/segment { Bend, Segment }
import ./curve
import ./rail { Rail }
import ./stops { Stop, stops }

pub table Style | label: Str | hint: Str {
  fewest        | "Fewest"   | "Curves and lines, which may meet at an angle."
  smooth        | "Smooth"   | "Curves that flow together, for more points."
  lines         | "Lines"    | "Straight lines only, for simple renderers."
}

pub Style is Json

table Kind  | points: Int {
  line      | 1
  quadratic | 2
  cubic     | 3
}

// At least this many steps of ink are left on each side of the spine, whatever the tolerance.
pub const spine_clearance = 20

// In a smooth outline, a line may leave the edge's direction by about six degrees.
const least_line_agreement = 0.995

data Course {
  edge: Edge,
  rail: Rail,
  stops: List<Stop>,
  tolerance: Steps,
  style: Style,
  fragile: List<Point>,
}

// The furthest stop that some number of points can reach, and the last segment on the way there.
data Reach { stop: Int, bend: Bend, points: Int }

// The points of `solid` have to stay inked. `fragile` is the spine's path if the ink is so thin
// that a shortcut could cut it, and is otherwise empty.
pub fn contour(
  edge: Edge,
  tolerance: Steps,
  style: Style,
  solid: [Point],
  fragile: [Point],
) -> Contour {
  claim result.tolerance == tolerance and is_same_loop(result.edge, edge)
  claim every point in solid { contour_winding(result, point) == edge_winding(edge, point) }

  turned = begun_at(edge, best_start(edge, tolerance))
  rail = Rail(turned)
  var found = stops(rail, to_pixels(tolerance))
  if style != :smooth {
    for edit stop in found { stop.direction = none }
  }

  course = Course { edge: turned, rail, stops: found, tolerance, style, fragile }
  prove every point in solid {
    edge_winding(course.edge, point) == edge_winding(edge, point)
  } by {
    winds_alike(course.edge, edge, point)
  }

  simplify(course.edge, course.shortcuts(), tolerance, solid)
}

// A file closes a contour with a line for nothing, so it's best to start at the end of a straight
// side.
fn best_start(edge: Edge, tolerance: Steps) -> Int {
  corners = Rail(edge).corners()
  for i in 1..corners.size {
    (first, last) = (corners[i - 1], corners[i])
    if is_within(Segment(edge[first], :straight, edge[last]), edge[first..=last], tolerance) {
      return last
    }
  }

  corners.first() else 0
}

fn begun_at(edge: Edge, start: Int) -> Edge {
  claim is_same_loop(result, edge)

  edge[start..edge.size - 1] + edge[..=start]
}

// The furthest that n points can reach is a line beyond the furthest for n - 1, a quadratic beyond
// that for n - 2, or a cubic beyond that for n - 3.
fn Course.shortcuts(self) -> List<Shortcut> {
  goal = @closing_stop()
  var reaches: List<Reach> = [Reach { stop: 0, bend: :straight, points: 0 }]
  while reaches[reaches.size - 1].stop < goal { reaches.push(@next_reach(reaches, goal)) }

  // The route is found from its end, and so is built backward.
  var found = @lines(@stops[goal].index, @edge.size - 1).reversed()
  var count = reaches.size - 1
  while count > 0 {
    reach = reaches[count]
    count -= reach.points
    (first, last) = (@stops[reaches[count].stop].index, @stops[reach.stop].index)
    if reach.bend is :straight {
      found.append(@lines(first, last).reversed())
    } else {
      found.push(Shortcut { last, bend: reach.bend })
    }
  }

  found.reversed()
}

// A line between two points of the edge, which is split in halves for as long as it won't do.
fn Course.lines(self, first: Int, last: Int) -> List<Shortcut> {
  if last == first + 1 or @allows(first, last, :straight) {
    return [Shortcut { last, bend: :straight }]
  }

  middle = (first + last) / 2
  @lines(first, middle) + @lines(middle, last)
}

// Where the closing line begins.
fn Course.closing_stop(self) -> Int {
  last = @stops.size - 1
  last - furthest(1, last, back => @segment(last - back, last, :line) is not none)
}

fn Course.next_reach(self, reaches: [Reach], goal: Int) -> Reach {
  // The next stop can always be reached, though `lines` may need more points to get there.
  var best = Reach { stop: reaches[reaches.size - 1].stop + 1, bend: :straight, points: 1 }
  for kind in Kind.all {
    if kind.points > reaches.size or (kind != :line and @style == :lines) { break }
    from = reaches[reaches.size - kind.points].stop
    _ = furthest(best.stop, goal, to => {
      bend = @segment(from, to, kind) else return false
      best = Reach { stop: to, bend, points: kind.points }
      true
    })
  }

  best
}

// The greatest number up to `limit` that passes, searching on from one that's taken to. It strides
// ahead and then halves the gap, and each number that passes is greater than the one before.
fn furthest(known: Int, limit: Int, passes: fn(Int) -> Bool) -> Int {
  var good = known, bad = limit + 1, stride = 1
  while good + 1 < bad {
    tried = if bad > limit { min(good + stride, limit) } else { (good + bad) / 2 }
    if passes(tried) { good = tried } else { bad = tried }
    stride *= 2
  }

  good
}

// A segment of this kind from one stop to another, if a good one can be found.
fn Course.segment(self, from: Int, to: Int, kind: Kind) -> Bend? {
  bend = try @guess(@stops[from], @stops[to], kind)
  if @allows(@stops[from].index, @stops[to].index, bend) { bend } else { none }
}

fn Course.allows(self, first: Int, last: Int, bend: Bend) -> Bool {
  // If one segment could go halfway around, a small hole might close up altogether.
  length = @rail.distances[last] - @rail.distances[first]
  if 2.0 * length >= @rail.distances[@rail.last()] - 1e-6 { return false }

  // If a segment keeps clear of the spine, it spares either all of the spine or none of it.
  segment = Segment(@edge[first], bend, @edge[last])
  is_within(segment, @edge[first..=last], @tolerance)
    and not comes_near(segment.path, @fragile, spine_clearance)
    and spares(segment, @edge, first, last, @fragile[..min(@fragile.size, 1)])
}

fn Course.guess(self, from: Stop, to: Stop, kind: Kind) -> Bend? {
  match kind {
    :quadratic => curve.fit(@rail, from, to, :quadratic)
    :cubic => curve.fit(@rail, from, to, :cubic)
    :line => {
      along = (@rail.places[to.index] - @rail.places[from.index]).unit()
      is_smooth =
        [from, to].all(stop => (stop.direction?.dot(along) else 1.0) >= least_line_agreement)
      if is_smooth { Bend.straight } else { none }
    }
  }
}
