// The rules of simplification. A search proposes shortcuts along the ink's edge, and only this file
// decides which of them are taken, so a mistake in the search can cost points but never accuracy.
import ../geometry/bounds { Bounds }
import ../geometry/grid {
  Point, Steps, passes_as_its_copy, passes_only_its_rows, passings, winding, winding_between,
}
import ../geometry/nearness { follows, is_near_path }
import ./segment { Bend, Segment }

// One loop of the ink's edge, with every point that the sweep found. It ends where it began.
pub type Edge = List<Point> where it.size >= 2 and it[0] == it[it.size - 1]

// A proposal to go on from the end of the last shortcut to this point of the edge, in one segment.
pub data Shortcut { last: Int, bend: Bend }

// A segment that stands for the edge's points from `first` to `last`.
pub data Piece { first: Int, last: Int, segment: Segment, deviation: Steps }

pub type Contour {
  pub readonly edge: Edge,
  pub readonly pieces: List<Piece>,
  pub readonly tolerance: Steps,
}
  // The pieces go all the way around, with no gaps.
  claim @pieces.size > 0 and is_chain(@pieces, @edge.size - 1)
  // Each one's deviation is truly measured, and is within the tolerance.
  claim every piece in @pieces { is_faithful(piece, @edge) and piece.deviation <= @tolerance }

spec fn is_chain(pieces: [Piece], last: Int) -> Bool {
  if pieces.is_empty() { return last == 0 }
  pieces[0].first == 0
    and pieces[pieces.size - 1].last == last
    and every i in 1..pieces.size { pieces[i].first == pieces[i - 1].last }
}

// The piece begins and ends on the edge, and neither strays from the other by more than it says.
spec fn is_faithful(piece: Piece, edge: [Point]) -> Bool {
  0 <= piece.first < piece.last < edge.size
    and piece.segment.start == edge[piece.first]
    and piece.segment.end == edge[piece.last]
    and stays_beside(piece.segment, edge[piece.first..=piece.last], piece.deviation)
}

spec fn stays_beside(segment: Segment, stretch: [Point], reach: Int) -> Bool {
  reach >= segment.slack()
    and (every point in stretch { is_near_path(point, segment.path, reach - segment.slack()) })
    and (every point in segment.path { is_near_path(point, stretch, reach - segment.slack()) })
}

// Whether a segment and a stretch of the edge are within `reach` of each other, both ways.
pub fn is_within(segment: Segment, stretch: [Point], reach: Steps) -> Bool {
  require stretch.size >= 2
  claim if result { stays_beside(segment, stretch, reach) }

  if reach < segment.slack() { return false }
  allowed = reach - segment.slack()
  follows(stretch, segment.path, allowed) and follows(segment.path, stretch, allowed)
}

// The least reach that the two are within, or none if that's more than the tolerance.
fn measure(segment: Segment, stretch: [Point], tolerance: Steps) -> Steps? {
  require stretch.size >= 2
  claim (result is not none) == is_within(segment, stretch, tolerance)
  claim if result is some(deviation) {
    deviation <= tolerance and stays_beside(segment, stretch, deviation)
  }

  if not is_within(segment, stretch, tolerance) { return none }
  var low: Steps = 0, high = tolerance
  while low < high {
    middle = low + (high - low) / 2
    if is_within(segment, stretch, middle) { high = middle } else { low = middle + 1 }
  }

  high
}

// Whether taking a segment in place of a stretch of the edge leaves each point on the side it was.
pub fn spares(segment: Segment, edge: [Point], first: Int, last: Int, points: [Point]) -> Bool {
  require 0 <= first <= last < edge.size
  claim result == every point in points {
    segment_passings(segment, point) == passings(edge, first, last, point)
  }

  (drawn, cut) = (Bounds.around(segment.path), Bounds.around(edge[first..=last]))
  (top, bottom) = (min(drawn.top, cut.top), max(drawn.bottom, cut.bottom))
  for point in points {
    if point.y < top or point.y > bottom {
      // Neither the segment nor the edge passes a point that's above or below them both.
      proof passes_only_its_rows(segment.path, 0, segment.path.size - 1, point, top, bottom)
      proof passes_only_its_rows(edge, first, last, point, top, bottom)
    } else if winding(segment.path, point) != winding_between(edge, first, last, point) {
      return false
    }
  }

  true
}

// Takes each shortcut that's within the tolerance and spares the spine. Wherever one isn't, or the
// shortcuts run out, the edge keeps all of its points.
pub fn simplify(
  take edge: Edge,
  shortcuts: [Shortcut],
  tolerance: Steps,
  spine: [Point],
) -> Contour {
  claim result.edge == old edge and result.tolerance == tolerance

  // No point of the spine changes from ink to paper, however thin the ink is there.
  claim every point in spine {
    contour_winding(result, point) == edge_winding(old edge, point)
  }

  var pieces = List<Piece>(), at = 0, next = 0
  while at < edge.size - 1 {
    invariant every point in spine {
      piece_passings(pieces, point) == passings(edge, 0, at, point)
    }

    while next < shortcuts.size and shortcuts[next].last <= at { next += 1 }
    start = if next == 0 { 0 } else { shortcuts[next - 1].last }
    proposed = if start == at { shortcuts.get(next) } else { none }
    piece = next_piece(edge, at, proposed, tolerance, spine)
    at = piece.last
    pieces.push(piece)
  }

  Contour { edge, pieces, tolerance }
}

fn next_piece(
  edge: [Point],
  first: Int,
  proposed: Shortcut?,
  tolerance: Steps,
  spine: [Point],
) -> Piece {
  require 0 <= first < edge.size - 1
  claim result.first == first and is_faithful(result, edge) and result.deviation <= tolerance
  claim every point in spine {
    segment_passings(result.segment, point) == passings(edge, first, result.last, point)
  }

  if proposed is some(shortcut) and first < shortcut.last < edge.size {
    last = shortcut.last
    segment = Segment(edge[first], shortcut.bend, edge[last])
    if measure(segment, edge[first..=last], tolerance) is some(deviation)
        and spares(segment, edge, first, last, spine) {
      return Piece { first, last, segment, deviation }
    }
  }

  segment = Segment(edge[first], :straight, edge[first + 1])
  Piece { first, last: first + 1, segment, deviation: 0 }
}

spec fn segment_passings(segment: Segment, point: Point) -> Int {
  passings(segment.path, 0, segment.path.size - 1, point)
}

spec fn piece_passings(pieces: [Piece], point: Point) -> Int {
  pieces.sum(piece => segment_passings(piece.segment, point))
}

// How many times a contour goes around a point, with its curves taken as their paths.
pub spec fn contour_winding(contour: Contour, point: Point) -> Int {
  piece_passings(contour.pieces, point)
}

pub fn Contour.winding(self, point: Point) -> Int {
  claim result == contour_winding(self, point)

  var total = 0
  for piece in @pieces { total += winding(piece.segment.path, point) }
  total
}

pub spec fn edge_winding(edge: [Point], point: Point) -> Int {
  passings(edge, 0, edge.size - 1, point)
}

// The two have the same points in the same order, though they may begin at different ones.
pub spec fn is_same_loop(edge: [Point], other: [Point]) -> Bool {
  any start in 0..other.size { edge == other[start..other.size - 1] + other[..=start] }
}

// Where a loop begins makes no difference to what it goes around.
pub proof fn winds_alike(edge: [Point], other: Edge, point: Point) {
  require is_same_loop(edge, other)
  claim edge_winding(edge, point) == edge_winding(other, point)

  spec last = other.size - 1
  prove every start in 0..other.size {
    if edge == other[start..last] + other[..=start] {
      edge_winding(edge, point) == edge_winding(other, point)
    }
  } by {
    passes_as_its_copy(edge, 0, other, start, last - start, point)
    passes_as_its_copy(edge, last - start, other, 0, start, point)
  }
}

// The largest deviation of any piece.
pub fn Contour.deviation(self) -> Steps {
  claim result <= @tolerance and every piece in @pieces { piece.deviation <= result }
  claim result == 0 or any piece in @pieces { piece.deviation == result }

  var most: Steps = 0
  for piece in @pieces { most = max(most, piece.deviation) }
  most
}

// The harm that must never happen: a point of the ink's edge that the outline has left behind.
pub proof fn no_point_is_left_behind(contour: Contour, index: Int) {
  require 0 <= index < contour.edge.size
  claim any piece in contour.pieces {
    piece.deviation <= contour.tolerance
      and piece.deviation >= piece.segment.slack()
      and is_near_path(
        contour.edge[index],
        piece.segment.path,
        piece.deviation - piece.segment.slack(),
      )
  }

  spec piece = contour.pieces[piece_over(contour.pieces, index)]
  prove contour.edge[piece.first..=piece.last][index - piece.first] == contour.edge[index]
}

spec fn piece_over(pieces: [Piece], index: Int) -> Int {
  require pieces.size > 0 and 0 <= index <= pieces[pieces.size - 1].last
  require is_chain(pieces, pieces[pieces.size - 1].last)
  claim 0 <= result < pieces.size and pieces[result].first <= index <= pieces[result].last

  last = pieces.size - 1
  if pieces[last].first <= index { last } else { piece_over(pieces[..last], index) }
}
