fn path(corners: [(Int, Int)]) -> List<Point> { corners.map(((x, y)) => Point { x, y }) }

test "a loop winds around what's inside it, and the other way when it's reversed" {
  square = path([(0, 0), (10, 0), (10, 10), (0, 10), (0, 0)])
  expect winding(square, Point { x: 5, y: 5 }) == 1
  expect winding(square.reversed(), Point { x: 5, y: 5 }) == -1
  expect winding(square, Point { x: -5, y: 5 }) == 0
  expect winding(square, Point { x: 15, y: 5 }) == 0
}

test "a corner that's level with the point is counted once" {
  diamond = path([(5, 0), (10, 5), (5, 10), (0, 5), (5, 0)])
  expect winding(diamond, Point { x: 5, y: 5 }) == 1
  expect winding(diamond, Point { x: -5, y: 5 }) == 0
  expect winding(diamond, Point { x: -5, y: 0 }) == 0
}

expect Point.nearest(Vector { x: 1.234, y: -0.016 }) == Point { x: 123, y: -2 }
