// Takes a stroke all the way from its knots to its finished outline.
import json { Json }
import ../fit/search { Style, spine_clearance }
import ../geometry/grid { Point, to_pixels }
import ../geometry/lines { crossings, lines_of }
import ../outline/contour { Contour }
import ../outline/outline { Outline }
import ../pen/spine { Station, stations }
import ../pen/stroke { Stroke }
import ./folds
import ./sweep

// How far an outline may stray from the ink's edge, in steps of the grid.
pub type Tolerance = Int where 10 <= it <= 400

pub data Fit { tolerance: Tolerance = 25, style: Style = :fewest }
pub Fit is Json

pub type Ink {
  pub readonly stroke: Stroke,
  pub readonly fit: Fit,
  pub readonly stations: List<Station>,
  pub readonly outline: Outline,
}
  // Every contour was simplified to the tolerance that was asked for.
  claim every contour in @outline.contours { contour.tolerance == @fit.tolerance }

pub fn Ink.new(take stroke: Stroke, fit: Fit) -> Ink {
  claim result.stroke == old stroke and result.fit == fit

  found = stations(stroke)
  spine = found.map(station => Point.nearest(station.center))
  solid = spine + crossings(lines_of(spine))

  // A shortcut can only come near the spine of a nib that's about two tolerances thick, or less.
  is_thin = F64(stroke.nib.thickness) / 2.0 <= to_pixels(fit.tolerance + spine_clearance) + 0.1
  fragile: List<Point> = if is_thin { spine } else { [] }
  var contours = List<Contour>()
  for edge in folds.edges(sweep.track(stroke.nib, found)) {
    contours.push(search.contour(edge, fit.tolerance, fit.style, solid, fragile))
  }

  Ink { stroke, fit, stations: found, outline: Outline { contours } }
}
