// Takes a stroke all the way from its knots to its finished outline.
import json { Json }
import ../fit/search { Style, spine_clearance }
import ../geometry/grid { Point, to_pixels }
import ../geometry/lines { Line, crossings, do_cross, is_at_crossing, lines_of }
import ../limits { Limits }
import ../outline/contour { Contour, Edge, edge_winding, is_same_loop }
import ../outline/outline { Outline, outline_winding }
import ../pen/spine { Station, stations }
import ../pen/stroke { Stroke }
import ./edges as swept { swept_edges }

// How far an outline may stray from the ink's edge, in steps of the grid.
pub type Tolerance = Int where tolerance_limits.least <= it <= tolerance_limits.most
pub const tolerance_limits = Limits { least: 10, most: 400 }

pub data Fit { tolerance: Tolerance = 25, style: Style = :fewest }
pub Fit is Json

pub type Ink {
  pub readonly stroke: Stroke,
  pub readonly fit: Fit,
  pub readonly stations: List<Station>,
  pub readonly outline: Outline,
}
  // Every contour was simplified to the tolerance that was asked for.
  claim every contour in @outline.contours { contour.tolerance == @fit.tolerance }
  // The stations are the stroke's own, and the contours stand for just the edges of their sweep.
  claim identical(@stations, stations(@stroke))
  claim stands_for(@outline, swept_edges(@stroke.nib, @stations))
  // The outline inks the spine, and each place where that crosses itself, just as the sweep did.
  claim inks_as_swept(@outline, swept_edges(@stroke.nib, @stations), spine_of(@stations))

pub fn spine_of(found: [Station]) -> List<Point> {
  claim result.size == found.size
  claim every i, point in result { point == Point.nearest(found[i].center) }

  found.map(station => Point.nearest(station.center))
}

spec fn stands_for(outline: Outline, edges: [Edge]) -> Bool {
  outline.contours.size == edges.size
    and every i, contour in outline.contours { is_same_loop(contour.edge, edges[i]) }
}

spec fn inks_as_swept(outline: Outline, edges: [Edge], spine: [Point]) -> Bool {
  (every point in spine { inks_alike(outline, edges, point) })
    and (every point in crossings(lines_of(spine)) { inks_alike(outline, edges, point) })
}

pub spec fn inks_alike(outline: Outline, edges: [Edge], point: Point) -> Bool {
  outline_winding(outline, point) == edges.sum(edge => edge_winding(edge, point))
}

pub fn Ink.new(take stroke: Stroke, fit: Fit) -> Ink {
  claim result.stroke == old stroke and result.fit == fit

  found = stations(stroke)
  spine = spine_of(found)
  solid = spine + crossings(lines_of(spine))

  // A shortcut can only come near the spine of a nib that's about two tolerances thick, or less.
  is_thin = F64(stroke.nib.thickness) / 2.0 <= to_pixels(fit.tolerance + spine_clearance) + 0.1
  fragile: List<Point> = if is_thin { spine } else { [] }
  var contours = List<Contour>()
  for edge in swept_edges(stroke.nib, found) {
    contours.push(search.contour(edge, fit.tolerance, fit.style, solid, fragile))
  }

  Ink { stroke, fit, stations: found, outline: Outline { contours } }
}

// The harm that must never happen: a crossing that the sweep inked, and the outline left as paper.
pub proof fn no_crossing_is_lost(ink: Ink, spine: [Point], a: Line, b: Line) {
  require spine == spine_of(ink.stations)
  require lines_of(spine).has(a), lines_of(spine).has(b), do_cross(a, b)
  claim if crossings(lines_of(spine)) returns points {
    any point in points {
      is_at_crossing(point, a, b)
        and inks_alike(ink.outline, swept_edges(ink.stroke.nib, ink.stations), point)
    }
  }
}
