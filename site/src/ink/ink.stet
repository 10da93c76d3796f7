// Takes a stroke all the way from its knots to its finished outline.
import ../fit/search { Style }
import ../geometry/grid { Point, to_pixels }
import ../geometry/lines { crossings, lines_of }
import ../outline/outline { Outline }
import ../pen/spine { Station, stations }
import ../pen/stroke { Stroke }
import ./folds
import ./sweep

// How far an outline may stray from the ink's edge, in steps of the grid.
pub type Tolerance = Int where 10 <= it <= 400

pub data Fit { tolerance: Tolerance = 50, style: Style = :fewest }

pub fn outline_of(stroke: Stroke, fit: Fit) -> Outline {
  // The whole spine is inked, so a stroke is solid wherever it crosses itself.
  tested claim every station in stations(stroke) { result.covers(Point.nearest(station.center)) }

  found = stations(stroke)
  spine = found.map(station => Point.nearest(station.center))
  solid = spine + crossings(lines_of(spine))

  // A shortcut can only reach the spine of a nib that's less than two tolerances thick.
  fragile = if F64(stroke.nib.thickness) / 2.0 <= to_pixels(fit.tolerance) + 0.1 {
    spine
  } else {
    []
  }

  edges = folds.edges(sweep.track(stroke.nib, found))
  Outline {
    contours: edges.map(edge => search.contour(edge, fit.tolerance, fit.style, solid, fragile)),
  }
}
