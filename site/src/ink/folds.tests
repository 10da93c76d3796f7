import ../geometry/grid { winding }
import ../geometry/lines { crossings, lines_of }
import ../geometry/vector { Vector }
import ../pen/spine { stations }
import ../pen/stroke { Nib, Stroke }
import ./model { Model, Tangle, eight, probes, through }
import ./sweep

fn edges_of(stroke: Stroke) -> List<Edge> { edges(sweep.track(stroke.nib, stations(stroke))) }

fn coats(found: [Edge], place: Vector) -> Int {
  found.sum(edge => winding(edge, Point.nearest(place)))
}

test "the edges go once around just what the nib touched, and never cross" (tangle: Tangle) {
  (found, model) = (edges_of(tangle.stroke()), Model(tangle.stroke()))
  for place in probes() {
    expect coats(found, place) is 0 | 1
    if model.is_inked(place, 0.2) is some(is_inked) {
      expect (coats(found, place) == 1) == is_inked
    }
  }

  expect crossings(found.flat_map(edge => lines_of(edge))).is_empty()
}

test "a figure of eight has an outside and two holes, and is solid where it crosses" {
  found = edges_of(eight(Nib { shape: each(:flat, :oval), width: 20, thickness: each(1, 8) }))
  expect found.size == 3
  expect coats(found, Vector { x: 300.0, y: 300.0 }) == 1
  expect coats(found, Vector { x: 250.0, y: 300.0 }) == 0
}

test "a turn that's tighter than the nib leaves no fold inside" {
  nib = Nib { shape: each(:flat, :oval), width: 60, thickness: 30 }
  expect edges_of(through([(100, 100), (200, 102), (204, 106), (200, 110), (100, 112)], nib)).size
    == 1
}

test "a flat nib that slides along its own edge, there and back, leaves a bar" {
  var stroke =
    through([(100, 100), (200, 100), (100, 100)], Nib { width: 20, thickness: 4 }, angle: 0)
  stroke.knots[1].is_corner = true
  [edge] = edges_of(stroke) else panic("there should be one edge")
  expect edge.all(point => point.x is 9000 | 21_000 or point.y is 9800 | 10_200)
}
