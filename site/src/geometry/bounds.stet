import ./grid { Point }

// An upright box, which includes its sides.
pub data Bounds { left: Int, top: Int, right: Int, bottom: Int }

pub fn Bounds.between(a: Point, b: Point) -> Bounds {
  Bounds { left: min(a.x, b.x), top: min(a.y, b.y), right: max(a.x, b.x), bottom: max(a.y, b.y) }
}

// With no points, the box is empty and at the origin.
pub fn Bounds.around(points: [Point]) -> Bounds {
  claim every point in points { result.has(point) }

  first = points.first() else Point { x: 0, y: 0 }
  var box = Bounds.between(first, first)
  for point in points {
    box.left = min(box.left, point.x)
    box.top = min(box.top, point.y)
    box.right = max(box.right, point.x)
    box.bottom = max(box.bottom, point.y)
  }

  box
}

pub fn Bounds.width(self) -> Int { @right - @left }
pub fn Bounds.height(self) -> Int { @bottom - @top }

pub fn Bounds.has(self, point: Point) -> Bool {
  @left <= point.x <= @right and @top <= point.y <= @bottom
}

pub fn Bounds.overlaps(self, other: Bounds) -> Bool {
  @left <= other.right and other.left <= @right and @top <= other.bottom and other.top <= @bottom
}

pub fn Bounds.grown(self, by: Int) -> Bounds {
  Bounds { left: @left - by, top: @top - by, right: @right + by, bottom: @bottom + by }
}
