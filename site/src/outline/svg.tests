import ./contour { Edge, Shortcut, simplify }

fn outline_of(corners: [(Int, Int)], shortcuts: [Shortcut]) -> Outline {
  edge: Edge = corners.map(((x, y)) => Point { x, y })
  Outline { contours: [simplify(edge, shortcuts, 400, [])] }
}

fn triangle() -> Outline {
  outline_of([(100, 200), (500, 200), (100, 800), (100, 200)], [])
}

test "a triangle is three points, since the file closes it" {
  expect path_data(triangle()) == "M100,200l400,0l-400,600z"
  expect triangle().point_count() == 3
}

test "control points are written and counted, and so is the end of a closing curve" {
  shortcuts = [
    Shortcut { last: 1, bend: :quadratic(Point { x: 300, y: 150 }) },
    Shortcut { last: 2, bend: :straight },
    Shortcut { last: 3, bend: :cubic(Point { x: 90, y: 600 }, Point { x: 80, y: 400 }) },
  ]
  curved = outline_of([(100, 200), (500, 200), (100, 800), (100, 200)], shortcuts)
  expect path_data(curved) == "M100,200q200,-50 400,0l-400,600c-10,-200 -20,-400 0,-600z"
  expect curved.point_count() == 7
}

test "a file is cropped to its ink" {
  expect file([triangle()]).lines() == [
    `<svg xmlns="http://www.w3.org/2000/svg" width="5" height="7" viewBox="90 190 420 620" fill="currentColor">`,
    `<path d="M100,200l400,0l-400,600z"/>`,
    `</svg>`,
  ]
}
