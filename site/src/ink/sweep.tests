import ../geometry/grid { passing }
import ../pen/spine { stations }
import ../pen/stroke { Stroke }
import ./model { Model, Tangle, eight, probes }

fn coats(lines: [Line], place: Vector) -> Int {
  point = Point.nearest(place)
  lines.sum(line => passing(line.start, line.end, point))
}

fn track_of(stroke: Stroke) -> List<Line> { track(stroke.nib, stations(stroke)) }

test "the track winds around just what the nib touched, and never backward" (tangle: Tangle) {
  (lines, model) = (track_of(tangle.stroke()), Model(tangle.stroke()))
  for place in probes() {
    expect coats(lines, place) >= 0
    if model.is_inked(place, 0.2) is some(is_inked) { expect (coats(lines, place) > 0) == is_inked }
  }
}

test "a crossing gets two coats of ink" {
  lines = track_of(eight(Nib { shape: each(:flat, :oval), width: 20, thickness: 8 }))
  expect coats(lines, Vector { x: 300.0, y: 300.0 }) == 2
  expect coats(lines, Vector { x: 200.0, y: 300.0 }) == 1
  expect coats(lines, Vector { x: 250.0, y: 300.0 }) == 0
}
