import random
import ../geometry/vector { Vector }
import ../outline/reader { distance, is_filled, read_path }
import ../outline/svg
import ../pen/stroke { Knot, Nib, Shape }
import ./model { Model, Tangle, eight, probes, through }

fn outline_of(stroke: Stroke, fit: Fit) -> Outline { Ink(stroke, fit).outline }

fn traces(outline: Outline) -> List<List<Vector>> {
  read_path(svg.path_data(outline)).map(it => it.trace())
}

test "the written outline fills what the nib touched, give or take the tolerance" (
  tangle: Tangle,
  fit: Fit,
) {
  set_time_limit(120s)
  (written, model) = (traces(outline_of(tangle.stroke(), fit)), Model(tangle.stroke()))
  for place in probes() {
    if model.is_inked(place, to_pixels(fit.tolerance) + 0.2) is some(is_inked) {
      expect is_filled(written, place) == is_inked
    }
  }
}

test "the written curves and the edge are within the reported deviation" (
  tangle: Tangle,
  fit: Fit,
) {
  set_time_limit(120s)
  outline = outline_of(tangle.stroke(), fit)
  loops = read_path(svg.path_data(outline))
  expect outline.deviation() <= fit.tolerance and loops.all(it => it.point_count >= 3)
  expect loops.sum(it => it.point_count) == outline.point_count()

  // This test's own tracing of a curve is good to about a hundredth of a pixel.
  allowed = to_pixels(outline.deviation()) + 0.01
  for i, contour in outline.contours {
    (edge, written) = (contour.edge.map(point => point.place()), loops[i].trace(steps: 128))
    for at in 0..edge.size by 7 { expect distance(edge[at], written) <= allowed }

    // The proofs only cover the edge's corners, and not its sides.
    for at in 1..edge.size by 7 {
      expect distance((edge[at - 1] + edge[at]) / 2.0, written) <= allowed
    }

    for at in 0..written.size by 7 { expect distance(written[at], edge) <= allowed }
  }
}

test "the whole spine is inked, between its stations too" (tangle: Tangle, fit: Fit) {
  set_time_limit(120s)
  ink = Ink(tangle.stroke(), fit)
  written = traces(ink.outline)
  for i, station in ink.stations {
    expect is_filled(written, station.center)
    expect is_filled(written, (station.center + ink.stations[max(i - 1, 0)].center) / 2.0)
  }
}

// Where the spine crosses itself, by trying every pair of its steps.
fn crossing_places(found: [Station]) -> List<Vector> {
  var places = List<Vector>()
  for i in 1..found.size {
    (start, step) = (found[i - 1].center, found[i].center - found[i - 1].center)
    for j in i + 2..found.size {
      (gap, other) = (found[j - 1].center - start, found[j].center - found[j - 1].center)
      (along, along_other) =
        (gap.cross(other) / step.cross(other), gap.cross(step) / step.cross(other))
      if 0.0 <= along <= 1.0 and 0.0 <= along_other <= 1.0 { places.push(start + step * along) }
    }
  }

  places
}

test "the written outline has ink all around each crossing" (tangle: Tangle, fit: Fit) {
  set_time_limit(120s)

  // Whatever else it does, the stroke ends by drawing an X.
  var stroke = tangle.stroke()
  for (x, y) in [(301, 302), (419, 417), (418, 303), (302, 419)] {
    stroke.knots.push(Knot { ..stroke.knots[0], x, y, is_corner: true })
  }

  ink = Ink(stroke, fit)
  (written, places) = (traces(ink.outline), crossing_places(ink.stations))
  expect not places.is_empty()
  for place in places {
    expect is_filled(written, place) and written.all(trace => distance(place, trace) > 0.15)
  }
}

test "a crossing stays solid, even when the ink is far thinner than the tolerance" {
  nib = Nib { shape: each(:flat, :oval), width: each(4, 40), thickness: each(1, 6) }
  fit = Fit { tolerance: each(10, 400), style: each(Style.all) }
  written = traces(outline_of(eight(nib), fit))
  expect is_filled(written, Vector { x: 300.0, y: 300.0 })
  expect not is_filled(written, Vector { x: 250.0, y: 300.0 })
}

test "a straight stroke of a flat nib is a hexagon" {
  stroke = through([(100, 100), (100, 300)], Nib { width: 40, thickness: 10 })
  expect outline_of(stroke, Fit { style: each(Style.all) }).point_count() == 6
}

test "one touch of a flat nib is its own rectangle" {
  stroke = through([(100, 100)], Nib { width: 40, thickness: 10 }, angle: 0)
  corners = outline_of(stroke, Fit {}).segments().map(segment => (segment.end.x, segment.end.y))
  expect corners.sorted() == [(8000, 9500), (8000, 10_500), (12_000, 9500), (12_000, 10_500)]
}

test "lines come close to the fewest that could follow a circle" {
  // A chord of a circle of radius 20 sags by 0.5 when it spans 25.7 degrees, so 15 are needed.
  dot = through([(100, 100)], Nib { shape: :oval, width: 40, thickness: 40 })
  expect 15 <= outline_of(dot, Fit { tolerance: 50, style: :lines }).point_count() <= 17
}

test "curves take fewer points than lines, and so does a looser tolerance" {
  wave = [(100, 300), (200, 200), (300, 300), (400, 400), (500, 300)]
  stroke = through(wave, Nib { shape: each(:flat, :oval) })
  counts = Style.all.map(style => outline_of(stroke, Fit { style }).point_count())
  expect counts[0] <= counts[1] < counts[2] and 3 * counts[0] < 2 * counts[2]
  expect outline_of(stroke, Fit { tolerance: 200 }).point_count() < counts[0]
}

// The sharpest turn, in degrees, where one of an outline's segments meets the next.
fn sharpest_join(outline: Outline) -> F64 {
  var sharpest = 0.0
  for written in read_path(svg.path_data(outline)) {
    segments =
      written.segments.filter(points => points[0].distance_to(points[points.size - 1]) > 0.001)
    for i, points in segments {
      next = segments[(i + 1) % segments.size]
      (before, after) = (points[points.size - 1] - points[points.size - 2], next[1] - next[0])
      sharpest = max(sharpest, before.cross(after).atan2(before.dot(after)).abs().to_degrees())
    }
  }

  sharpest
}

test "a smooth outline has no angles where the ink has none, and Fewest saves points by having some" {
  stroke = through([(100, 300), (200, 200), (300, 300), (400, 400), (500, 300)], Nib {
    shape: :oval,
    width: 40,
    thickness: 30,
  })

  tolerance = each(25, 200)
  (smooth, fewest) =
    (outline_of(stroke, Fit { tolerance, style: :smooth }), outline_of(stroke, Fit { tolerance }))

  // Each of the two segments may leave the edge's direction by six degrees.
  expect sharpest_join(smooth) <= 12.0
  expect fewest.point_count() < smooth.point_count()
}

// A tangle is small, so this has long spans, large numbers and hundreds of crossings.
test "a scribble across the whole sheet is solid along its spine" (seed: u8) {
  set_time_limit(120s)
  var rng = random.new(seed)
  knots = List.filled_by(12, _ => Knot {
    x: rng.below(1201),
    y: rng.below(701),
    angle: rng.below(361) - 180,
    pressure: 5 + rng.below(196),
    is_corner: rng.below(4) == 0,
  })

  nib = Nib {
    shape: Shape.all[rng.below(2)],
    width: 4 + rng.below(117),
    thickness: 1 + rng.below(6),
  }

  ink = Ink(
    Stroke { nib, knots },
    Fit { tolerance: 10 + rng.below(391), style: Style.all[rng.below(3)] },
  )
  for at in 0..ink.stations.size by 9 {
    expect ink.outline.covers(Point.nearest(ink.stations[at].center))
  }

  // If the search's shortcuts were being refused, the outline would keep far more.
  expect ink.outline.point_count() * 3 < ink.outline.edge_point_count()
}

test "a curve keeps clear of the spine, and doesn't just miss it" {
  var stroke = through(
    [(300, 330), (300, 300), (330, 360)],
    Nib { shape: :oval, width: 4, thickness: 1 },
    angle: 0,
  )
  for edit knot in stroke.knots { knot.pressure = 5 }
  stroke.knots[2].angle = 1
  ink = Ink(stroke, Fit { tolerance: 59, style: :smooth })
  written = traces(ink.outline)
  for station in ink.stations {
    expect written.all(trace => distance(station.center, trace) > 0.15)
    expect is_filled(written, station.center)
  }
}

test "a dot that's smaller than the tolerance doesn't vanish" {
  dot = through(
    [(300, 300)],
    Nib { shape: each(:oval, :flat), width: 4, thickness: each(1, 4) },
    angle: 0,
  )
  written = traces(outline_of(dot, Fit { tolerance: each(161, 400), style: each(Style.all) }))
  center = Vector { x: 300.0, y: 300.0 }
  expect is_filled(written, center) and distance(center, written[0]) > 0.15
}
