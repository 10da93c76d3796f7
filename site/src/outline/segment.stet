// The lines and Bézier curves that outlines are made of.
import ../geometry/cubic { Cubic }
import ../geometry/grid { Point, Steps }

pub type Bend = straight | quadratic(Point) | cubic(Point, Point)

// A curve is measured by its `path` of short lines, which sag from it by at most this many pixels.
const sag = 0.02

// That sag, and the rounding of the path's corners, in steps of the grid.
const curve_slack = 3

pub type Segment {
  pub readonly start: Point,
  pub readonly bend: Bend,
  pub readonly end: Point,
  pub readonly path: List<Point>,
}
  claim @path.size >= 2 and @path[0] == @start and @path[@path.size - 1] == @end

pub fn Segment.new(start: Point, bend: Bend, end: Point) -> Segment {
  claim result.start == start and result.bend == bend and result.end == end
  claim if bend is :straight { result.path == [start, end] }

  (a, d) = (start.place(), end.place())
  between = match bend {
    :straight => List<Point>()
    :quadratic(control) => {
      pull = control.place() * 2.0
      points_along(Cubic { a, b: (a + pull) / 3.0, c: (d + pull) / 3.0, d })
    }
    :cubic(first, second) => points_along(Cubic { a, b: first.place(), c: second.place(), d })
  }

  Segment { start, bend, end, path: [start] + between + [end] }
}

// Points on a curve, apart from its ends.
fn points_along(curve: Cubic) -> List<Point> {
  count = (curve.most_acceleration() / (8.0 * sag)).sqrt().ceil().to_int_clamped(1, 10_000)
  List.filled_by(count - 1, i => Point.nearest(curve.at(F64(i + 1) / F64(count))))
}

// How far the true segment may be from its path.
pub fn Segment.slack(self) -> Steps {
  if @bend is :straight { 0 } else { curve_slack }
}

pub fn Bend.controls(self) -> List<Point> {
  match self {
    :straight => []
    :quadratic(control) => [control]
    :cubic(first, second) => [first, second]
  }
}
