import ./reader { Loop, distance }

// Up to 330 pixels each way.
fn point_at(xs: [i16], at: Int) -> Point { Point { x: xs[2 * at], y: xs[2 * at + 1] } }

// The proofs measure a curve by its path, and set its slack aside for the difference.
test "a curve and its path are within the slack of each other" (xs: [i16; 8], is_cubic: Bool) {
  set_time_limit(120s)
  (start, first, second, end) = (point_at(xs, 0), point_at(xs, 1), point_at(xs, 2), point_at(xs, 3))
  bend = if is_cubic { Bend.cubic(first, second) } else { Bend.quadratic(first) }
  segment = Segment(start, bend, end)
  path = segment.path.map(point => point.place())
  points = [start] + bend.controls() + [end]
  curve = Loop { segments: [points.map(point => point.place())] }.trace(steps: 1000)
  slack = F64(segment.slack()) / 100.0
  for place in curve { expect distance(place, path) <= slack }
  for i in 1..path.size {
    expect distance((path[i - 1] + path[i]) / 2.0, curve) <= slack
  }
}
