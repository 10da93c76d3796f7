// The changes that can be made to a stroke. None of them can take a knot off the sheet.
import ../geometry/vector { Vector }
import ./spine { Station }
import ./stroke {
  Angle, Knot, Pressure, Stroke, angle_limits, pressure_limits, sheet_height, sheet_width,
}

pub fn placed(knot: Knot, place: Vector) -> Knot {
  Knot {
    ..knot,
    x: place.x.round().to_int_clamped(0, sheet_width),
    y: place.y.round().to_int_clamped(0, sheet_height),
  }
}

pub fn nearest_angle(degrees: F64) -> Angle {
  least = F64(angle_limits.least)
  turned = least + (degrees.round() - least).floor_mod(360.0)
  turned.to_int_clamped(angle_limits.least, angle_limits.most)
}

pub fn nearest_pressure(percent: F64) -> Pressure {
  percent.round().to_int_clamped(pressure_limits.least, pressure_limits.most)
}

// A stroke stops at the sheet's edge, and keeps its shape.
pub fn shifted(stroke: Stroke, by: Vector) -> Stroke {
  var dx = by.x.round(), dy = by.y.round()
  for knot in stroke.knots {
    dx = dx.clamp(F64(-knot.x), F64(sheet_width - knot.x))
    dy = dy.clamp(F64(-knot.y), F64(sheet_height - knot.y))
  }

  Stroke { ..stroke, knots: stroke.knots.map(knot => moved(knot, Vector { x: dx, y: dy })) }
}

pub fn moved(knot: Knot, by: Vector) -> Knot { placed(knot, knot.place() + by) }

// A knot that holds the nib as it's already held at this station.
pub fn knot_at(station: Station) -> Knot {
  (angle, pressure) = (nearest_angle(station.angle), nearest_pressure(station.pressure))
  placed(Knot { x: 0, y: 0, angle, pressure }, station.center)
}

test "a shifted stroke keeps its shape, however far it's pushed" (stroke: Stroke, x: i16, y: i16) {
  knots = shifted(stroke, Vector { x: F64(x), y: F64(y) }).knots
  for i, knot in stroke.knots {
    expect knots[i].place() - knots[0].place() == knot.place() - stroke.knots[0].place()
  }
}

expect nearest_angle(190.2) == -170
expect nearest_angle(-35.0) == -35
