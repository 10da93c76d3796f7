// A stroke's finished outline, and the points that it takes to store.
import ../geometry/bounds { Bounds }
import ../geometry/grid { Point, Steps }
import ./contour { Contour, contour_winding }
import ./segment { Segment }

// One contour runs clockwise around the ink, and another runs the other way around each hole.
pub data Outline { contours: List<Contour> }

// How many of a contour's pieces a file spells out. A file closes each contour with a straight
// line, so a last piece that's straight needs no point of its own.
pub fn written_count(contour: Contour) -> Size {
  claim contour.pieces.size - 1 <= result <= contour.pieces.size

  // Nothing is left out of a file but the very line that closes it.
  claim every piece in contour.pieces[result..] {
    piece.segment.bend is :straight and piece.segment.end == contour.edge[0]
  }

  count = contour.pieces.size
  if contour.pieces[count - 1].segment.bend is :straight { count - 1 } else { count }
}

// The segment's control points and its end. Its start is the end of the one before.
pub fn cost(segment: Segment) -> Size {
  match segment.bend {
    :straight => 1
    :quadratic(_) => 2
    :cubic(_, _) => 3
  }
}

pub spec fn contour_points(contour: Contour) -> Int {
  1 + contour.pieces[..written_count(contour)].sum(piece => cost(piece.segment))
}

pub spec fn outline_points(outline: Outline) -> Int { outline.contours.sum(contour_points) }

// Every point that's stored, whether it's on the outline or is a curve's control point.
pub fn Outline.point_count(self) -> Int {
  claim result == outline_points(self)

  var count = 0
  for contour in @contours {
    count += 1 + contour.pieces[..written_count(contour)].sum(piece => cost(piece.segment))
  }

  count
}

// How many points the edge had before it was simplified.
pub fn Outline.edge_point_count(self) -> Int { @contours.sum(contour => contour.edge.size - 1) }

pub spec fn is_within(outline: Outline, deviation: Int) -> Bool {
  every contour in outline.contours {
    every piece in contour.pieces { piece.deviation <= deviation }
  }
}

pub spec fn reaches(outline: Outline, deviation: Int) -> Bool {
  any contour in outline.contours {
    any piece in contour.pieces { piece.deviation == deviation }
  }
}

pub fn Outline.deviation(self) -> Steps {
  claim is_within(self, result) and (result == 0 or reaches(self, result))

  var most: Steps = 0
  for contour in @contours { most = max(most, contour.deviation()) }
  most
}

pub fn Outline.segments(self) -> List<Segment> {
  claim every contour in @contours {
    every piece in contour.pieces { result.has(piece.segment) }
  }

  @contours.flat_map(contour => contour.pieces.map(piece => piece.segment))
}

pub spec fn outline_winding(outline: Outline, point: Point) -> Int {
  outline.contours.sum(contour => contour_winding(contour, point))
}

pub fn Outline.covers(self, point: Point) -> Bool {
  claim result == (outline_winding(self, point) != 0)

  var total = 0
  for contour in @contours { total += contour.winding(point) }
  total != 0
}

// The box holds every segment's path, with room for a curve to stray from that.
pub spec fn is_inside(outline: Outline, box: Bounds) -> Bool {
  every contour in outline.contours {
    every piece in contour.pieces {
      every point in piece.segment.path {
        box.left <= point.x - piece.segment.slack()
          and point.x + piece.segment.slack() <= box.right
          and box.top <= point.y - piece.segment.slack()
          and point.y + piece.segment.slack() <= box.bottom
      }
    }
  }
}

// A box that holds all of the ink, with a little to spare.
pub fn bounds(outlines: [Outline]) -> Bounds {
  claim every outline in outlines { is_inside(outline, result) }

  segments = outlines.flat_map(outline => outline.segments())
  Bounds.around(segments.flat_map(segment => segment.path)).grown(10)
}
