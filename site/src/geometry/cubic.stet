import ./vector { Vector }

// A Bézier curve from a to d, which is pulled toward b and c. It's at a when t is 0 and d when
// it's 1.
pub data Cubic { a: Vector, b: Vector, c: Vector, d: Vector }

pub fn Cubic.at(self, t: F64) -> Vector {
  s = 1.0 - t
  (p, q, r, u) = (s * s * s, 3.0 * s * s * t, 3.0 * s * t * t, t * t * t)
  Vector {
    x: @a.x * p + @b.x * q + @c.x * r + @d.x * u,
    y: @a.y * p + @b.y * q + @c.y * r + @d.y * u,
  }
}

pub fn Cubic.velocity(self, t: F64) -> Vector {
  s = 1.0 - t
  (@b - @a) * (3.0 * s * s) + (@c - @b) * (6.0 * s * t) + (@d - @c) * (3.0 * t * t)
}

pub fn Cubic.most_acceleration(self) -> F64 {
  6.0 * max((@a - @b * 2.0 + @c).length(), (@b - @c * 2.0 + @d).length())
}
