type Near = Int where 0 <= it <= 7

fn closed(corners: [(Near, Near)]) -> List<Line> {
  points = corners.map(((x, y)) => Point { x, y })
  lines =
    List.filled_by(points.size, i => Line { start: points[i], end: points[(i + 1) % points.size] })
  lines.filter(line => line.start != line.end)
}

// On so small a grid, nearly every crossing is rounded onto some other line.
test "no fragment crosses another, or has another's end inside it" (corners: List<(Near, Near)>) {
  found = fragments(closed(corners))
  expect crossings(found.map(it => Line { start: it.start, end: it.end })).is_empty()
  for fragment in found {
    box = Bounds.between(fragment.start, fragment.end)
    for end in found.flat_map(other => [other.start, other.end]) {
      if end == fragment.start or end == fragment.end { continue }
      expect not box.has(end) or turn(fragment.start, fragment.end, end) != 0
    }
  }
}

test "a bow tie is cut at its middle" {
  expect crossings(closed([(0, 0), (6, 6), (6, 0), (0, 6)])) == [Point { x: 3, y: 3 }]
  expect fragments(closed([(0, 0), (6, 6), (6, 0), (0, 6)])).size == 6
}

test "a line that's retraced cancels" {
  expect fragments(closed([(0, 0), (6, 0), (3, 0)])).is_empty()
}
