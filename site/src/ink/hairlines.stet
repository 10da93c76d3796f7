// Finds the stretches of ink that would be too thin to see on a small screen.
import ../geometry/vector { Vector }
import ../pen/spine { Station }
import ../pen/stroke { letter_height }
import ./ink { Ink }

// How tall a small letter is on the screen, in that screen's pixels.
pub type LetterSize = Int where 6 <= it <= 24

// A line that's narrower than this part of a pixel is drawn as a pale gray, or not at all.
pub const least_screen_width = 0.5

const stations_at_a_time = 8

// A stretch of one stroke's spine, and the least width of the ink along it, in the screen's pixels.
pub data Hairline { stroke: Size, places: List<Vector>, thinnest: F64 }

pub fn screen_scale(size: LetterSize) -> F64 { F64(size) / F64(letter_height) }

// Widths are measured on the finished outlines, since those are what the screen gets. So a thin
// stroke that runs through thick ink isn't a hairline there.
pub fn find(inks: [Frozen<Ink>], size: LetterSize) -> List<Hairline> {
  scale = screen_scale(size)
  least = least_screen_width / scale
  shapes = inks.map(ink => shape_of(ink))
  var found = List<Hairline>()
  for stroke, ink in inks {
    // Measuring is slow, and needless unless the outline comes within half of the least width.
    may_be_thin = are_near_outline(ink.stations, shapes[stroke], least / 2.0)
    var was_thin = false
    for at, station in ink.stations {
      width = if may_be_thin[at] { thin_width(station, shapes, least) } else { none }
      if width is some(thin) {
        if not was_thin {
          found.push(Hairline { stroke, places: [], thinnest: thin * scale })
        }

        edit hairline = found[found.size - 1]
        hairline.places.push(station.center)
        hairline.thinnest = min(hairline.thinnest, thin * scale)
      }

      was_thin = width is not none
    }
  }

  found
}

// Some places in a row, and a circle that holds them.
data Path { places: List<Vector>, middle: Vector, radius: F64 }

fn path_through(take places: List<Vector>) -> Path {
  middle = (places[0] + places[places.size - 1]) / 2.0

  // The circle has a little to spare, so that rounding can't leave a place outside it.
  var radius = 0.0
  for place in places { radius = max(radius, place.distance_to(middle) + 0.01) }
  Path { places, middle, radius }
}

// An outline's segments.
data Shape { paths: List<Path> }

fn shape_of(ink: Ink) -> Shape {
  Shape {
    paths: ink.outline.segments()
      .map(segment => path_through(segment.path.map(point => point.place()))),
  }
}

// For each station, whether the shape's outline comes within `reach` of it. They're taken a few at
// a time, so that one test rules out a far segment for all of those.
fn are_near_outline(stations: [Station], shape: Shape, reach: F64) -> List<Bool> {
  var found = List.filled(stations.size, false)
  for first in 0..stations.size by stations_at_a_time {
    few = path_through(
      stations[first..min(first + stations_at_a_time, stations.size)].map(station => station.center)
    )
    for path in shape.paths {
      if few.middle.distance_to(path.middle) > few.radius + path.radius + reach { continue }
      for i in 1..path.places.size {
        (start, end) = (path.places[i - 1], path.places[i])
        if few.middle.distance_to_line(start, end) > few.radius + reach { continue }
        for at, place in few.places {
          if place.distance_to_line(start, end) <= reach { found[first + at] = true }
        }
      }
    }
  }

  found
}

// The width of the ink at a station, if it's less than `least`.
fn thin_width(station: Station, shapes: [Shape], least: F64) -> F64? {
  // A line is thinnest across its spine. A nib that has hardly moved is thinnest across its edge.
  var width = width_across(station.axis(), station.center, shapes)
  if station.heading != Vector {} {
    width = min(width, width_across(station.heading, station.center, shapes))
  }

  // The grid's rounding shouldn't tip a nib that's exactly thick enough.
  if width < least - 0.02 { width } else { none }
}

fn width_across(heading: Vector, place: Vector, shapes: [Shape]) -> F64 {
  var (behind, ahead) = (0.0, 0.0)
  for shape in shapes {
    (from, to) = chord(shape, place, heading) else continue
    (behind, ahead) = (min(behind, from), max(ahead, to))
  }

  ahead - behind
}

// How far a shape reaches to each side of a place, at right angles to `heading`. It's none if the
// place isn't in the shape.
fn chord(shape: Shape, place: Vector, heading: Vector) -> (F64, F64)? {
  var from = -F64.infinity(), to = F64.infinity(), exits = 0
  level = place.dot(heading)
  for side in shape.paths {
    if (side.middle.dot(heading) - level).abs() > side.radius { continue }
    path = side.places
    for i in 1..path.size {
      (before, after) = (path[i - 1].dot(heading) - level, path[i].dot(heading) - level)
      if (before > 0.0) == (after > 0.0) { continue }
      aside =
        heading.cross(path[i - 1] + (path[i] - path[i - 1]) * (before / (before - after)) - place)
      if aside <= 0.0 {
        from = max(from, aside)
      } else {
        to = min(to, aside)
        exits += if after > 0.0 { -1 } else { 1 }
      }
    }
  }

  if exits == 0 { none } else { (from, to) }
}
