// Finds the stretches of ink that would be too thin to see on a small screen.
import ../geometry/grid { to_pixels }
import ../geometry/vector { Vector }
import ../pen/spine { Station }
import ../pen/stroke { Nib, letter_height }
import ./ink { Ink }

// How tall a small letter is on the screen, in that screen's pixels.
pub type LetterSize = Int where 6 <= it <= 24

// A line that's narrower than this part of a pixel is drawn as a pale gray, or not at all.
pub const least_screen_width = 0.5

// A stretch of one stroke's spine, and the least width of the ink along it, in the screen's pixels.
pub data Hairline { stroke: Size, places: List<Vector>, thinnest: F64 }

pub fn screen_scale(size: LetterSize) -> F64 { F64(size) / F64(letter_height) }

// Widths are measured on the finished outlines, since those are what the screen gets. So a thin
// stroke that runs through thick ink isn't a hairline there.
pub fn find(inks: [Frozen<Ink>], size: LetterSize) -> List<Hairline> {
  scale = screen_scale(size)
  shapes = inks.map(ink => shape_of(ink))
  var found = List<Hairline>()
  for stroke, ink in inks {
    var was_thin = false
    for station in ink.stations {
      width = thin_width(ink, station, shapes, least_screen_width / scale)
      if width is some(thin) {
        if not was_thin {
          found.push(Hairline { stroke, places: [], thinnest: thin * scale })
        }

        edit hairline = found[found.size - 1]
        hairline.places.push(station.center)
        hairline.thinnest = min(hairline.thinnest, thin * scale)
      }

      was_thin = width is not none
    }
  }

  found
}

// An outline's segments, each as a path of places.
data Shape { paths: List<List<Vector>> }

fn shape_of(ink: Ink) -> Shape {
  Shape { paths: ink.outline.segments().map(segment => segment.path.map(point => point.place())) }
}

// The width of the ink across the spine, if it's less than `least`.
fn thin_width(ink: Ink, station: Station, shapes: [Shape], least: F64) -> F64? {
  // A nib that isn't going anywhere is thinnest across its own edge.
  heading = if station.heading == Vector {} { station.axis() } else { station.heading }

  // Measuring is slow, and needless where the nib is so broad that no fitting could thin it enough.
  breadth = nib_breadth(ink.stroke.nib, station, heading)
  if breadth - 2.0 * to_pixels(ink.fit.tolerance) >= least { return none }

  var (behind, ahead) = (0.0, 0.0)
  for shape in shapes {
    (from, to) = chord(shape, station.center, heading) else continue
    (behind, ahead) = (min(behind, from), max(ahead, to))
  }

  // The grid's rounding shouldn't tip a nib that's exactly thick enough.
  if ahead - behind < least - 0.02 { ahead - behind } else { none }
}

// How wide a mark the nib makes as it moves this way.
fn nib_breadth(nib: Nib, station: Station, heading: Vector) -> F64 {
  broad = nib.width_at(station.pressure) * station.axis().cross(heading).abs()
  thin = F64(nib.thickness) * station.axis().dot(heading).abs()
  if nib.shape == :flat { broad + thin } else { broad.hypot(thin) }
}

// How far a shape reaches to each side of a place, at right angles to `heading`. It's none if the
// place isn't in the shape.
fn chord(shape: Shape, place: Vector, heading: Vector) -> (F64, F64)? {
  var from = -F64.infinity(), to = F64.infinity(), exits = 0
  level = place.dot(heading)
  for path in shape.paths {
    for i in 1..path.size {
      (before, after) = (path[i - 1].dot(heading) - level, path[i].dot(heading) - level)
      if (before > 0.0) == (after > 0.0) { continue }
      aside =
        heading.cross(path[i - 1] + (path[i] - path[i - 1]) * (before / (before - after)) - place)
      if aside <= 0.0 {
        from = max(from, aside)
      } else {
        to = min(to, aside)
        exits += if after > 0.0 { -1 } else { 1 }
      }
    }
  }

  if exits == 0 { none } else { (from, to) }
}
