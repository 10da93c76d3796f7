// A place or a direction on the sheet, in pixels, with y pointing down.
pub data Vector { x: F64 = 0.0, y: F64 = 0.0 }
pub Vector is vector

// The unit vector at an angle from the x axis toward the y axis.
pub fn Vector.toward(radians: F64) -> Vector { Vector { x: radians.cos(), y: radians.sin() } }

pub fn Vector.angle(self) -> F64 { @y.atan2(@x) }
pub fn Vector.dot(self, other: Vector) -> F64 { @x * other.x + @y * other.y }
pub fn Vector.cross(self, other: Vector) -> F64 { @x * other.y - @y * other.x }
pub fn Vector.length(self) -> F64 { @dot(self).sqrt() }
pub fn Vector.distance_to(self, other: Vector) -> F64 { (other - self).length() }
pub fn Vector.perpendicular(self) -> Vector { Vector { x: -@y, y: @x } }

// A vector of zero has no direction, and stays zero.
pub fn Vector.unit(self) -> Vector {
  length = @length()
  if length == 0.0 { self } else { self / length }
}

pub fn Vector.distance_to_line(self, start: Vector, end: Vector) -> F64 {
  line = end - start
  if line.dot(line) == 0.0 { return @distance_to(start) }
  share = ((self - start).dot(line) / line.dot(line)).clamp(0.0, 1.0)
  @distance_to(start + line * share)
}

expect Vector { x: 3.0, y: 4.0 }.distance_to_line(Vector {}, Vector { x: 9.0 }) == 4.0
expect Vector { x: -3.0, y: 4.0 }.distance_to_line(Vector {}, Vector { x: 9.0 }) == 5.0
expect Vector { x: 3.0, y: 4.0 }.distance_to_line(Vector {}, Vector {}) == 5.0
