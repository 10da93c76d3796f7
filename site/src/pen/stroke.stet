// What the designer draws: a nib, and the knots that its spine passes through.
import json { Json }
import ../geometry/vector { Vector }
import ../limits { Limits }

// The sheet and its ruled lines, in pixels.
pub const sheet_width = 1200
pub const sheet_height = 700
pub const baseline = 460
pub const letter_height = 140

pub type Across = Int where 0 <= it <= sheet_width
pub type Down = Int where 0 <= it <= sheet_height

// Degrees up from the baseline, as calligraphers measure them.
pub type Angle = Int where angle_limits.least <= it <= angle_limits.most
pub const angle_limits = Limits { least: -180, most: 180 }

// A percentage of the nib's width.
pub type Pressure = Int where pressure_limits.least <= it <= pressure_limits.most
pub const pressure_limits = Limits { least: 5, most: 200 }

pub type Width = Int where width_limits.least <= it <= width_limits.most
pub const width_limits = Limits { least: 4, most: 120 }

pub type Thickness = Int where thickness_limits.least <= it <= thickness_limits.most
pub const thickness_limits = Limits { least: 1, most: 40 }

pub table Shape | label: Str {
  flat          | "Flat"
  oval          | "Oval"
}

pub data Nib { shape: Shape = :flat, width: Width = 32, thickness: Thickness = 4 }

pub data Knot {
  x: Across,
  y: Down,
  angle: Angle = 35,
  pressure: Pressure = 100,
  is_corner: Bool = false,
}

pub data Stroke { nib: Nib, knots: List<Knot> } where knots.size > 0

pub Shape is Json
pub Nib is Json
pub Knot is Json
pub Stroke is Json

pub fn Knot.place(self) -> Vector { Vector { x: F64(@x), y: F64(@y) } }

// The unit vector along the edge of a nib that's held at this angle.
pub fn nib_axis(degrees: F64) -> Vector { Vector.toward(-degrees.to_radians()) }

// Pressure spreads the nib, but even the lightest touch leaves a mark as wide as the nib is thick.
pub fn Nib.width_at(self, pressure: F64) -> F64 {
  max(F64(@width) * pressure / 100.0, F64(@thickness))
}
