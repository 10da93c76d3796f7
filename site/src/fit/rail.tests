import math { tau }
import ../geometry/grid { Point }
import ./stops { stops }

fn circle() -> Edge {
  List.filled_by(201, i => Point.nearest(Vector.toward(tau * F64(i % 200) / 200.0) * 50.0))
}

// A square of 10 pixels, with a point at every pixel.
fn square() -> Edge {
  List.filled_by(41, i => Point {
    x: 100 * (min(i, 10) - (i - 20).clamp(0, 10)),
    y: 100 * ((i - 10).clamp(0, 10) - (i - 30).clamp(0, 10)),
  })
}

expect Rail(square()).corners() == [0, 10, 20, 30]
expect Rail(circle()).corners().is_empty()
expect Rail(square()).place_at(-2.5) == Vector { x: 0.0, y: 2.5 }

test "a circle's stops point along it" {
  rail = Rail(circle())
  for stop in stops(rail, 0.5) {
    direction = stop.direction else panic("a circle has no corners")
    expect direction.distance_to(rail.places[stop.index].unit().perpendicular()) < 0.005
  }
}

test "stops keep clear of the corners" {
  found = stops(Rail(square()), 2.0)
  expect found[..5].map(stop => stop.index) == [0, 4, 5, 6, 10]
  expect found.filter(stop => stop.direction is none).map(stop => stop.index) == [0, 10, 20, 30, 40]
}
