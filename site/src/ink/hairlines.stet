// Finds the stretches of ink that would be too thin to see on a small screen.
import ../geometry/vector { Vector }
import ../limits { Limits }
import ../pen/stroke { letter_height }
import ./ink { Ink }

// How tall a small letter is on the screen, in that screen's pixels.
pub type LetterSize = Int where letter_size_limits.least <= it <= letter_size_limits.most
pub const letter_size_limits = Limits { least: 6, most: 24 }

// A line that's narrower than this part of a pixel is drawn as a pale gray, or not at all.
pub const least_screen_width = 0.5

const places_at_a_time = 8

// Beside the spine, ink is measured every half of a screen pixel. Any sharp tip is thin, so it only
// counts as a serif if it's thin this many times in a row.
const least_places_in_serif = 3

// A mark is drawn this many pixels to each side of its places.
const mark_reach = 11.0

// A stretch of one stroke's ink, and its least width, in the screen's pixels.
pub data Hairline { stroke: Size, places: List<Vector>, thinnest: F64 }

// A place where the ink is too thin, and its width there, in the sheet's pixels.
data Spot { place: Vector, width: F64 }

pub fn screen_scale(size: LetterSize) -> F64 { F64(size) / F64(letter_height) }

// Widths are measured on the finished outlines, since those are what the screen gets. So a thin
// stroke that runs through thick ink isn't a hairline there.
pub fn find(inks: [Frozen<Ink>], size: LetterSize) -> List<Hairline> {
  scale = screen_scale(size)
  least = least_screen_width / scale
  boundaries = inks.map(ink => boundary_of(ink))
  var found = List<Hairline>()
  for stroke, ink in inks {
    var stretches = along_spine(ink, boundaries[stroke], boundaries, least)

    // The nib lies along one serif at many stations, and the longest find stands for them all.
    for serif in serifs(ink, boundaries[stroke], boundaries, least)
        .sorted_by(spots => -spots.size) {
      if not stretches.any(marked => is_under_mark(serif, marked)) { stretches.push(serif) }
    }

    for spots in stretches {
      width = spots.map(spot => spot.width).min() else panic("a stretch has a spot")
      found.push(Hairline {
        stroke,
        places: spots.map(spot => spot.place),
        thinnest: width * scale,
      })
    }
  }

  found
}

fn along_spine(ink: Ink, own: Boundary, boundaries: [Boundary], least: F64) -> List<List<Spot>> {
  // Measuring is slow, and needless unless the outline comes within half of the least width.
  may_be_thin = are_near_outline(ink.stations.map(station => station.center), own, least / 2.0)
  unbroken(List.filled_by(ink.stations.size, at => {
    station = ink.stations[at]

    // A line is thinnest across its spine. A nib that has hardly moved is thinnest across its edge.
    headings = [station.axis(), station.heading].filter(heading => heading != Vector {})
    if may_be_thin[at] { thin_spot(station.center, headings, boundaries, least) } else { none }
  }))
}

// A nib that slides along its own edge can leave thin ink that the spine never enters.
fn serifs(ink: Ink, own: Boundary, boundaries: [Boundary], least: F64) -> List<List<Spot>> {
  var found = List<List<Spot>>()
  for station in ink.stations {
    axis = station.axis()
    count = (ink.stroke.nib.width_at(station.pressure) / 2.0 / least).to_int_clamped(low: 0)
    places = List.filled_by(2 * count + 1, i => station.center + axis * (least * F64(i - count)))
    may_be_thin = are_near_outline(places, own, least / 2.0)
    if may_be_thin.count(it => it) < least_places_in_serif { continue }

    spots = List.filled_by(places.size, at => {
      inked = if may_be_thin[at] { middle_of_ink(places[at], axis, own, least / 2.0) } else { none }
      if inked is some(place) { thin_spot(place, [axis], boundaries, least) } else { none }
    })

    found.append(unbroken(spots).filter(stretch => stretch.size >= least_places_in_serif))
  }

  found
}

// The stretches that have no gap.
fn unbroken(spots: [Spot?]) -> List<List<Spot>> {
  var stretches = List<List<Spot>>()
  for at, found in spots {
    spot = found else continue
    if at == 0 or spots[at - 1] is none { stretches.push([]) }
    stretches[stretches.size - 1].push(spot)
  }

  stretches
}

fn is_under_mark(spots: [Spot], marked: [Spot]) -> Bool {
  spots.any(spot => marked.any(other => spot.place.distance_to(other.place) <= mark_reach))
}

// Some places in a row, and a circle that holds them.
data Path { places: List<Vector>, middle: Vector, radius: F64 }

fn path_through(take places: List<Vector>) -> Path {
  middle = (places[0] + places[places.size - 1]) / 2.0

  // The circle has a little to spare, so that rounding can't leave a place outside it.
  var radius = 0.0
  for place in places { radius = max(radius, place.distance_to(middle) + 0.01) }
  Path { places, middle, radius }
}

// An outline's segments.
data Boundary { paths: List<Path> }

fn boundary_of(ink: Ink) -> Boundary {
  Boundary {
    paths: ink.outline.segments()
      .map(segment => path_through(segment.path.map(point => point.place()))),
  }
}

// For each place, whether the boundary comes within `reach` of it. They're taken a few at
// a time, so that one test rules out a far segment for all of those.
fn are_near_outline(places: [Vector], boundary: Boundary, reach: F64) -> List<Bool> {
  var found = List.filled(places.size, false)
  for first in 0..places.size by places_at_a_time {
    few = path_through(copy places[first..min(first + places_at_a_time, places.size)])
    for path in boundary.paths {
      if few.middle.distance_to(path.middle) > few.radius + path.radius + reach { continue }
      for i in 1..path.places.size {
        (start, end) = (path.places[i - 1], path.places[i])
        if few.middle.distance_to_line(start, end) > few.radius + reach { continue }
        for at, place in few.places {
          if place.distance_to_line(start, end) <= reach { found[first + at] = true }
        }
      }
    }
  }

  found
}

// The place, if the ink there is less than `least` wide across any of these headings.
fn thin_spot(place: Vector, headings: [Vector], boundaries: [Boundary], least: F64) -> Spot? {
  width = try headings.map(heading => width_across(heading, place, boundaries)).min()

  // The grid's rounding shouldn't tip a nib that's exactly thick enough.
  if width < least - 0.02 { Spot { place, width } } else { none }
}

fn width_across(heading: Vector, place: Vector, boundaries: [Boundary]) -> F64 {
  var (behind, ahead) = (0.0, 0.0)
  for boundary in boundaries {
    Chord { from, to, is_ink } = chord(boundary, place, heading)
    if is_ink { (behind, ahead) = (min(behind, from), max(ahead, to)) }
  }

  ahead - behind
}

// The middle of the nearest ink within `reach` of a place, at right angles to `heading`. Off the
// spine, an outline may have moved thin ink away from where the nib left it.
fn middle_of_ink(place: Vector, heading: Vector, boundary: Boundary, reach: F64) -> Vector? {
  var inside = place, across = chord(boundary, place, heading)
  if not across.is_ink and min(across.to, -across.from) <= reach {
    step = if across.to < -across.from { across.to + 0.01 } else { across.from - 0.01 }
    inside += heading.perpendicular() * step
    across = chord(boundary, inside, heading)
  }

  if not across.is_ink { return none }
  inside + heading.perpendicular() * ((across.from + across.to) / 2.0)
}

// How far it is to a boundary on each side of a place, and whether that stretch is ink.
data Chord { from: F64, to: F64, is_ink: Bool }

// It's taken at right angles to `heading`.
fn chord(boundary: Boundary, place: Vector, heading: Vector) -> Chord {
  var from = -F64.infinity(), to = F64.infinity(), exits = 0
  level = place.dot(heading)
  for side in boundary.paths {
    if (side.middle.dot(heading) - level).abs() > side.radius { continue }
    path = side.places
    for i in 1..path.size {
      (before, after) = (path[i - 1].dot(heading) - level, path[i].dot(heading) - level)
      if (before > 0.0) == (after > 0.0) { continue }
      aside =
        heading.cross(path[i - 1] + (path[i] - path[i - 1]) * (before / (before - after)) - place)
      if aside <= 0.0 {
        from = max(from, aside)
      } else {
        to = min(to, aside)
        exits += if after > 0.0 { -1 } else { 1 }
      }
    }
  }

  Chord { from, to, is_ink: exits != 0 }
}
