import ../geometry/grid { winding }
import ../geometry/lines { crossings, lines_of }
import ../geometry/vector { Vector }
import ../pen/spine { stations }
import ../pen/stroke { Nib, Pressure, Stroke }
import ./model { Model, Tangle, eight, probes, through }
import ./sweep

fn edges_of(stroke: Stroke) -> List<Edge> { edges(sweep.track(stroke.nib, stations(stroke))) }

fn coats(found: [Edge], place: Vector) -> Int {
  found.sum(edge => winding(edge, Point.nearest(place)))
}

// The edges go once around just what the nib touched, and never cross.
pub fn expect_true_edges(found: [Edge], stroke: Stroke) {
  model = Model(stroke)
  for place in probes() {
    expect coats(found, place) is 0 | 1
    if model.is_inked(place, 0.2) is some(is_inked) {
      expect (coats(found, place) == 1) == is_inked
    }
  }

  expect crossings(found.flat_map(edge => lines_of(edge))).is_empty()
}

test "the edges go once around just what the nib touched, and never cross" (tangle: Tangle) {
  expect_true_edges(edges_of(tangle.stroke()), tangle.stroke())
}

test "a figure of eight has an outside and two holes, and is solid where it crosses" {
  found = edges_of(eight(Nib { shape: each(:flat, :oval), width: 20, thickness: each(1, 8) }))
  expect found.size == 3
  expect coats(found, Vector { x: 300.0, y: 300.0 }) == 1
  expect coats(found, Vector { x: 250.0, y: 300.0 }) == 0
}

test "a turn that's tighter than the nib leaves no fold inside" {
  nib = Nib { shape: each(:flat, :oval), width: 60, thickness: 30 }
  expect edges_of(through([(100, 100), (200, 102), (204, 106), (200, 110), (100, 112)], nib)).size
    == 1
}

test "a flat nib that slides along its own edge, there and back, leaves a bar" {
  var stroke =
    through([(100, 100), (200, 100), (100, 100)], Nib { width: 20, thickness: 4 }, angle: 0)
  stroke.knots[1].is_corner = true
  [edge] = edges_of(stroke) else panic("there should be one edge")
  expect edge.all(point => point.x is 9000 | 21_000 or point.y is 9800 | 10_200)
}

// Goes down and comes back alongside, where a lighter touch leaves a slit between the two passes.
// On the way back it steps aside, which leaves a hole on that slit, to the right of x = 302.
fn keyhole(pressure: Pressure, top: Int, width: Int, height: Int) -> Stroke {
  (aside, bottom) = (304 + width, top + height)
  back = [(304, 650), (304, bottom), (aside, bottom), (aside, top), (304, top), (304, 50)]
  var stroke =
    through([(300, 50), (300, 650)] + back + [(300, 50)], Nib { width: 4, thickness: 1 }, angle: 0)
  for edit knot in stroke.knots {
    knot.is_corner = true
    if knot.x > 300 { knot.pressure = pressure }
  }

  stroke
}

test "a hole stays open though a long slit leads off it" {
  expect coats(edges_of(keyhole(99, 326, 2, 4)), Vector { x: 303.0, y: 328.0 }) == 0
}

type Touch = Pressure where 97 <= it <= 100
type Top = Int where 60 <= it <= 630
type Side = Int where 1 <= it <= 6

// No tolerance is under a tenth of a pixel, so no gap that's wider may go unmeasured.
test "resolving the folds fills no paper that's clear of the track" (
  pressure: Touch,
  top: Top,
  width: Side,
  height: Side,
) {
  stroke = keyhole(pressure, top, width, height)
  (track, found) = (sweep.track(stroke.nib, stations(stroke)), edges_of(stroke))
  for i in 0..64 {
    place = Vector { x: 301.3 + F64(i % 8), y: F64(top + i / 8) - 0.1 }
    if track.all(line => place.distance_to_line(line.start.place(), line.end.place()) > 0.06) {
      is_touched = track.sum(line => passing(line.start, line.end, Point.nearest(place))) > 0
      expect (coats(found, place) == 1) == is_touched
    }
  }
}
