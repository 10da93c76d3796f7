// Writes outlines as SVG. Each point is written "x,y", and nothing else has a comma, so the claims
// count a file's points by its commas.
import ../geometry/bounds as boxes { Bounds }
import ../geometry/grid { Point, steps_per_pixel }
import ./contour { Contour }
import ./labels { title_element }
import ./outline { Outline, bounds, contour_points, cost, is_inside, outline_points, written_count }
import ./segment { Segment }

pub spec fn points_in(text: [u8]) -> Int { text.count_of(',') }

pub spec fn view_box(box: Bounds) -> [u8] {
  "viewBox=\"{box.left} {box.top} {box.right - box.left} {box.bottom - box.top}\""
}

// What a viewer needs to show all of the ink: each outline's path, and a box that holds them all.
pub spec fn shows(text: [u8], outlines: [Outline]) -> Bool {
  (any box: Bounds {
    text.contains(view_box(box)) and every outline in outlines { is_inside(outline, box) }
  }) and every outline in outlines { text.contains("<path d=\"{path_data(outline)}\"/>") }
}

// A file that's cropped to the ink. It has a path for each outline, and takes the text's color.
pub fn file(outlines: [Outline], label: Str) -> Text {
  claim points_in(result) == outlines.sum(outline_points)
  claim shows(result, outlines)
  claim result.contains(title_element(label))

  box = bounds(outlines)
  (width, height) = (exact_pixels(box.width()), exact_pixels(box.height()))
  var text = "<svg xmlns=\"http://www.w3.org/2000/svg\" width=\"{width}\" height=\"{height}\""
  text.add(
    " viewBox=\"{box.left} {box.top} {box.width()} {box.height()}\" fill=\"currentColor\">\n"
  )
  prove points_in(text) == 0
  prove text.contains(view_box(box))
  text.add(title_line(label))
  for at, outline in outlines {
    invariant points_in(text) == outlines[..at].sum(outline_points)
    invariant every done in outlines[..at] { text.contains("<path d=\"{path_data(done)}\"/>") }

    text.add("<path d=\"{path_data(outline)}\"/>\n")
  }

  text.add("</svg>\n")
  text
}

fn title_line(label: Str) -> Text {
  claim points_in(result) == 0 and result.contains(title_element(label))

  title = title_element(label)
  if title.is_empty() { "" } else { "{title}\n" }
}

// A step is a hundredth of a pixel, so this is exact.
pub fn exact_pixels(steps: Int) -> Text {
  claim points_in(result) == 0

  (whole, tenths, hundredths) = (steps / steps_per_pixel, steps / 10 % 10, steps % 10)
  if hundredths != 0 { return "{whole}.{tenths}{hundredths}" }
  if tenths != 0 { "{whole}.{tenths}" } else { "{whole}" }
}

// The `d` of a path, in steps of the grid. The page draws this same text.
pub fn path_data(outline: Outline) -> Text {
  claim points_in(result) == outline_points(outline)

  var text = ""
  for contour in outline.contours { text.add(contour_data(contour)) }
  text
}

fn contour_data(contour: Contour) -> Text {
  claim points_in(result) == contour_points(contour)

  var text = "M{offset(Point { x: 0, y: 0 }, contour.edge[0])}"
  for piece in contour.pieces[..written_count(contour)] { text.add(segment_data(piece.segment)) }
  text.add("z")
  text
}

// A segment's points are relative to its start, which takes fewer digits.
fn segment_data(segment: Segment) -> Text {
  claim points_in(result) == cost(segment)

  (start, end) = (segment.start, offset(segment.start, segment.end))
  match segment.bend {
    :straight => "l{end}"
    :quadratic(control) => "q{offset(start, control)} {end}"
    :cubic(first, second) => "c{offset(start, first)} {offset(start, second)} {end}"
  }
}

fn offset(origin: Point, point: Point) -> Text {
  claim points_in(result) == 1

  "{point.x - origin.x},{point.y - origin.y}"
}
