// A box whose top has a bump that's 90 steps high. Its edge begins halfway down a side.
fn bumpy_box() -> Edge {
  corners = [(0, 2000), (0, 0), (2500, -90), (5000, 0), (5000, 4000), (0, 4000), (0, 2000)]
  corners.map(((x, y)) => Point { x, y })
}

test "a bump that's within the tolerance is cut off, unless it holds a point that's to stay solid" {
  in_the_bump = Point { x: 2500, y: -40 }
  expect contour(bumpy_box(), 200, :lines, [], []).winding(in_the_bump) == 0
  expect contour(bumpy_box(), 200, :lines, [in_the_bump], []).winding(in_the_bump) == 1
}
