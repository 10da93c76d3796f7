import ./contour { Edge, Shortcut, simplify }
import ./reader { numbers_in }

fn outline_of(corners: [(Int, Int)], shortcuts: [Shortcut]) -> Outline {
  edge: Edge = corners.map(((x, y)) => Point { x, y })
  Outline { contours: [simplify(edge, shortcuts, 400, [])] }
}

fn triangle() -> Outline {
  outline_of([(100, 200), (500, 200), (100, 800), (100, 200)], [])
}

test "a triangle is three points, since the file closes it" {
  expect path_data(triangle()) == "M100,200l400,0l-400,600z"
  expect triangle().point_count() == 3
}

test "control points are written and counted, and so is the end of a closing curve" {
  shortcuts = [
    Shortcut { last: 1, bend: :quadratic(Point { x: 300, y: 150 }) },
    Shortcut { last: 2, bend: :straight },
    Shortcut { last: 3, bend: :cubic(Point { x: 90, y: 600 }, Point { x: 80, y: 400 }) },
  ]
  curved = outline_of([(100, 200), (500, 200), (100, 800), (100, 200)], shortcuts)
  expect path_data(curved) == "M100,200q200,-50 400,0l-400,600c-10,-200 -20,-400 0,-600z"
  expect curved.point_count() == 7
}

test "a file is cropped to its ink" {
  expect file([triangle()], "").lines() == [
    `<svg xmlns="http://www.w3.org/2000/svg" width="4.2" height="6.2" viewBox="90 190 420 620" fill="currentColor">`,
    `<path d="M100,200l400,0l-400,600z"/>`,
    `</svg>`,
  ]
}

test "a label has a line of its own, before the first path" {
  lines = file([triangle(), triangle()], " a, b\nc ").lines().map(line => "{line}")
  expect lines[1] == "<title>a&#44; b&#10;c</title>"
  expect [lines[0]] + lines[2..] == file([triangle(), triangle()], "").lines().map(line => "{line}")
}

// These have every possible number of hundredths, and sizes on both sides of one pixel and of ten.
test "a file's size is its box's over 100, with no digit or point to spare" {
  for steps in 21..=1100 {
    (right, bottom) = (steps - 20, 1101 - steps)
    text = file([outline_of([(0, 0), (right, 0), (0, bottom), (0, 0)], [])], "")
    [_, _, width, height] = numbers_in(text, "viewBox") else panic("a box has four numbers")
    expect text.contains(
      " width=\"{shortest(width / 100.0)}\" height=\"{shortest(height / 100.0)}\" "
    )
  }
}

fn shortest(pixels: F64) -> Text {
  places = [0, 1, 2].first_where(it => pixels.to_fixed(it).to_float() == pixels)
    else panic("it's in hundredths")
  pixels.to_fixed(places)
}
