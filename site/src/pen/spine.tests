fn along(knots: List<Knot>) -> List<Station> { stations(Stroke { nib: Nib {}, knots }) }

// The nib's true path, in even steps that owe nothing to `step_count`.
pub fn fine_stations(stroke: Stroke, steps: Int) -> List<Station> {
  curves = spline.curves(stroke.knots)
  lengths = curves.map(curve => max(curve.a.distance_to(curve.d), 1.0))
  angles = ramps(unwound_angles(stroke.knots), lengths)
  pressures = ramps(stroke.knots.map(knot => F64(knot.pressure)), lengths)
  var found: List<Station> = [first_station(stroke.knots[0], curves)]
  for span, curve in curves {
    for step in 1..=steps {
      t = F64(step) / F64(steps)
      (angle, pressure) = (angles[span].at(t), pressures[span].at(t))
      found.push(Station { span, center: curve.at(t), heading: Vector {}, angle, pressure })
    }
  }

  found
}

test "the spine passes through each knot, with that knot's angle and pressure" (stroke: Stroke) {
  found = stations(stroke)
  for knot in stroke.knots {
    expect found.any(station => {
      station.center.distance_to(knot.place()) < 1e-6
        and station.axis().cross(nib_axis(F64(knot.angle))).abs() < 1e-6
        and station.pressure.is_near(F64(knot.pressure), 1e-6)
    })
  }
}

test "pressure never overshoots the knots on either side" (stroke: Stroke) {
  for station in stations(stroke)[1..] {
    (a, b) = (stroke.knots[station.span].pressure, stroke.knots[station.span + 1].pressure)
    expect F64(min(a, b)) - 1e-6 <= station.pressure <= F64(max(a, b)) + 1e-6
  }
}

test "knots on a circle give that circle, away from the stroke's ends" {
  places = [(400, 300), (300, 400), (200, 300), (300, 200)]
  knots = List.filled_by(13, i => Knot { x: places[i % 4].0, y: places[i % 4].1 })
  for station in along(knots).filter(station => 4 <= station.span < 8) {
    expect station.center.distance_to(Vector { x: 300.0, y: 300.0 }).is_near(100.0, 0.1)
  }
}

test "a corner is reached and left in straight lines" {
  knots: List<Knot> = [
    Knot { x: 0, y: 0 },
    Knot { x: 90, y: 0, is_corner: true },
    Knot { x: 90, y: 90 },
  ]
  expect along(knots).all(at => at.center.y.is_near(0.0, 1e-6) or at.center.x.is_near(90.0, 1e-6))
}

test "the nib turns the short way round" {
  found = along([Knot { x: 0, y: 0, angle: 170 }, Knot { x: 90, y: 0, angle: 10 }])
  expect found.all(station => 170.0 <= station.angle <= 190.0)
}

test "a single knot is one touch of the nib" {
  expect along([Knot { x: 5, y: 6 }]).map(station => station.center) == [Vector { x: 5.0, y: 6.0 }]
}
