fn at(x: Int, y: Int = 0) -> Point { Point { x, y } }

test "nearness agrees with the distance in floats" (xs: [i8; 6], reach: u8) {
  (point, start, end) = (at(xs[0], xs[1]), at(xs[2], xs[3]), at(xs[4], xs[5]))
  distance = point.place().distance_to_line(start.place(), end.place()) * 100.0
  if not distance.is_near(F64(reach), 1e-6) {
    expect is_near_line(point, start, end, reach) == (distance < F64(reach))
  }
}

test "a point at exactly the reach is near" {
  expect is_near_line(at(50, 7), at(0), at(100), 7)
  expect not is_near_line(at(50, 8), at(0), at(100), 7)
}

test "a far point and a long line don't overflow" {
  expect not is_near_line(at(500_000, 900_000), at(0), at(1_000_000), 400)
}

test "points follow a path only in its own order" {
  path = [at(0), at(100), at(200)]
  expect follows([at(10, 3), at(190, -3)], path, 3)
  expect not follows([at(190, -3), at(10, 3)], path, 3)
}
