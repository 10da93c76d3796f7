import ./spine { stations }
import ./stroke { Pressure }

fn trail_of(places: [Vector]) -> List<Touch> {
  places.map(place => Touch { place, pressure: 100.0 })
}

fn at(x: Int, y: Int) -> Vector { Vector { x: F64(x), y: F64(y) } }

test "a shaky straight line is two knots" {
  trail = trail_of(List.filled_by(300, i => at(100 + i, 200 + i % 2)))
  expect stroke_along(trail, Pen {}, 3.0).knots.size == 2
}

test "a wave takes a few knots, and stays close to what was drawn" {
  places =
    List.filled_by(400, i => Vector { x: 100.0 + F64(i), y: 300.0 + 80.0 * (F64(i) / 32.0).sin() })
  stroke = stroke_along(trail_of(places), Pen {}, 3.0)
  spine = stations(stroke).map(station => station.center)
  expect stroke.knots.size <= 18 and stroke.knots.all(knot => not knot.is_corner)
  expect places.all(place => distance_to_path(place, spine) < 4.0)
}

test "a sharp turn is a corner" {
  knots = stroke_along(trail_of([at(100, 100), at(200, 300), at(300, 100)]), Pen {}, 3.0).knots
  expect knots.map(knot => knot.is_corner) == [false, true, false]
    and knots[1].place() == at(200, 300)
}

test "a swell of pressure gets a knot of its own" {
  trail = [(100, 20.0), (200, 150.0), (300, 20.0)].map(((x, pressure)) => Touch {
    place: at(x, 100),
    pressure,
  })

  expect stroke_along(trail, Pen {}, 3.0).knots.map(knot => Int(knot.pressure)) == [20, 150, 20]
}

// The knots' pressures, for a level line that's drawn with this force all along.
fn pressures_for(event: PointerEvent) -> List<Int> {
  trail = [100, 300].map(x => Touch { place: at(x, 100), pressure: pressure_of(event) })
  stroke_along(trail, Pen {}, 3.0).knots.map(knot => Int(knot.pressure))
}

test "a stylus's range is the knots' range, and a mouse or a finger is always an ordinary touch" {
  (force, percent) = each((0.0, 5), (0.1, 20), (0.5, 100), (0.83, 166), (1.0, 200))
  expect pressures_for(PointerEvent { pen: true, pressure: force }) == [percent, percent]
  expect pressures_for(PointerEvent { touch: each(false, true), pressure: force }) == [100, 100]
}

test "a dot has the hardest pressure of its touch" {
  trail = [20.0, 150.0, 40.0].map(pressure => Touch { place: at(100, 100), pressure })
  expect stroke_along(trail, Pen {}, 3.0).knots.map(knot => Int(knot.pressure)) == [150]
}

type Pressures = List<Pressure> where 2 <= it.size <= 12

test "the knots follow every change of pressure that's wider than the slack" (drawn: Pressures) {
  trail = List.filled_by(drawn.size, i => Touch { place: at(60 * i, 100), pressure: F64(drawn[i]) })
  Stroke { nib, knots } = stroke_along(trail, Pen {}, 3.0)
  for touch in trail {
    next = knots.partition_point(knot => F64(knot.x) < touch.place.x).clamp(1, knots.size - 1)
    (a, b) = (knots[next - 1], knots[next])
    share = (touch.place.x - F64(a.x)) / F64(b.x - a.x)
    kept = F64(a.pressure) + F64(b.pressure - a.pressure) * share

    // A knot's pressure is rounded to a percent, which is 0.32 pixels of this nib.
    expect nib.width_at(kept).is_near(nib.width_at(touch.pressure), 3.0 + 0.17)
  }
}

test "any scribble gives a stroke that starts where it did" (
  first: (u8, u8),
  rest: List<(u8, u8)>,
) {
  places = ([first] + rest[..min(rest.size, 5)]).map(((x, y)) => at(x, y))
  expect stroke_along(trail_of(places), Pen {}, 3.0).knots[0].place() == places[0]
}
