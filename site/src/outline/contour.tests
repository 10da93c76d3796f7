fn edge_of(corners: [(Int, Int)]) -> Edge { corners.map(((x, y)) => Point { x, y }) }

// A box whose top has a bump that's 30 steps high.
fn bumpy_box() -> Edge {
  edge_of([(0, 0), (500, -30), (1000, 0), (1000, 400), (0, 400), (0, 0)])
}

const over_the_bump = Shortcut { last: 2, bend: :straight }

fn ends(contour: Contour) -> List<Int> { contour.pieces.map(piece => piece.last) }

test "a point is dropped when its deviation is the tolerance, and kept when it's one step more" {
  loose = simplify(bumpy_box(), [over_the_bump], 30, [])
  expect ends(loose) == [2, 3, 4, 5] and loose.deviation() == 30

  tight = simplify(bumpy_box(), [over_the_bump], 29, [])
  expect ends(tight) == [1, 2, 3, 4, 5] and tight.deviation() == 0
}

test "the deviation is what was measured, and not the tolerance" {
  expect simplify(bumpy_box(), [over_the_bump], 200, []).deviation() == 30
}

test "a shortcut that would cut off the spine is refused" {
  inside_the_bump = Point { x: 500, y: -10 }
  expect ends(simplify(bumpy_box(), [over_the_bump], 200, [inside_the_bump])) == [1, 2, 3, 4, 5]
}

test "a curve is refused if it wanders off, even though it passes every point" {
  bend = Bend.cubic(Point { x: 3000, y: 0 }, Point { x: 3000, y: 0 })
  expect ends(simplify(bumpy_box(), [Shortcut { last: 2, bend }], 50, [])) == [1, 2, 3, 4, 5]
}

test "a curve is measured where it really goes" {
  // This arch is furthest from the bump at x = 350, by 24.5 steps, and its slack adds 3 more.
  arch = Shortcut { last: 2, bend: :quadratic(Point { x: 500, y: -100 }) }
  contour = simplify(bumpy_box(), [arch], 50, [])
  expect ends(contour) == [2, 3, 4, 5] and 27 <= contour.deviation() <= 28
}

test "a refused shortcut doesn't spoil the next one" {
  edge = edge_of([(0, 0), (500, -90), (1000, 0), (1005, 200), (1000, 400), (0, 400), (0, 0)])
  shortcuts = [over_the_bump, Shortcut { last: 4, bend: :straight }]
  expect ends(simplify(edge, shortcuts, 10, [])) == [1, 2, 4, 5, 6]
}

test "shortcuts that make no sense leave a whole contour" (lasts: List<i8>) {
  shortcuts = lasts.map(last => Shortcut { last, bend: :straight })
  expect ends(simplify(bumpy_box(), shortcuts, 0, [])) == [1, 2, 3, 4, 5]
}
