// Follows a stroke in small steps, and finds how the nib is held at each one.
import ../geometry/cubic { Cubic }
import ../geometry/vector { Vector }
import ./spline
import ./stroke { Knot, Nib, Stroke, nib_axis }

// Steps are short enough that the spine sags from a straight one by no more than this many pixels.
const most_sag = 0.02
const most_pixels_a_step = 6.0
const most_degrees_a_step = 1.5

// The nib at one moment, on its way from the knot numbered `span` to the next.
pub data Station { span: Int, center: Vector, heading: Vector, angle: F64, pressure: F64 }

pub fn Station.axis(self) -> Vector { nib_axis(@angle) }

pub fn stations(stroke: Stroke) -> List<Station> {
  claim result.size > 0

  curves = spline.curves(stroke.knots)
  lengths = curves.map(curve => max(curve.a.distance_to(curve.d), 1.0))
  angles = ramps(unwound_angles(stroke.knots), lengths)
  pressures = ramps(stroke.knots.map(knot => F64(knot.pressure)), lengths)

  var found: List<Station> = [first_station(stroke.knots[0], curves)]
  for span, curve in curves {
    count = step_count(curve, angles[span], pressures[span], stroke.nib)
    for t in moments(count, pressures[span], stroke.nib) {
      (angle, pressure) = (angles[span].at(t), pressures[span].at(t))
      found.push(Station { span, center: curve.at(t), heading: heading(curve, t), angle, pressure })
    }
  }

  found
}

fn first_station(knot: Knot, curves: [Cubic]) -> Station {
  Station {
    span: 0,
    center: knot.place(),
    heading: curves.first().map(curve => heading(curve, 0.0)) else Vector {},
    angle: F64(knot.angle),
    pressure: F64(knot.pressure),
  }
}

fn heading(curve: Cubic, t: F64) -> Vector { curve.velocity(t).unit() }

fn step_count(curve: Cubic, angle: Ramp, pressure: Ramp, nib: Nib) -> Int {
  length =
    curve.a.distance_to(curve.b) + curve.b.distance_to(curve.c) + curve.c.distance_to(curve.d)

  // The nib's tips accelerate as it turns and spreads, and that bends the edge too.
  spread = F64(nib.width) * (pressure.change().abs() / 100.0 + angle.change().abs().to_radians())
  for_sag = ((curve.most_acceleration() + 3.0 * spread) / (8.0 * most_sag)).sqrt()
  for_turning = angle.change().abs() / most_degrees_a_step
  max(for_sag, max(length / most_pixels_a_step, for_turning)).ceil().to_int_clamped(low: 1)
}

// The ends of some even steps. Under some pressure a nib stops narrowing, which puts a corner in
// its edge, so a step that passes that pressure is cut in two there.
fn moments(count: Int, pressure: Ramp, nib: Nib) -> List<F64> {
  least = 100.0 * F64(nib.thickness) / F64(nib.width)
  var found = List<F64>()
  for step in 1..=count {
    (from, to) = (F64(step - 1) / F64(count), F64(step) / F64(count))
    (before, after) = (pressure.at(from) - least, pressure.at(to) - least)
    if before * after < 0.0 { found.push(from + (to - from) * before / (before - after)) }
    found.push(to)
  }

  found
}

// A nib looks the same after half a turn, so it never needs more than a quarter turn between knots.
fn unwound_angles(knots: [Knot]) -> List<F64> {
  // The running angle can go past an Angle's limits.
  var angle: Int = knots[0].angle, angles = List<F64>()
  for knot in knots {
    angle += (knot.angle - angle + 90).floor_mod(180) - 90
    angles.push(F64(angle))
  }

  angles
}

// How a value changes between two knots. The slopes are per whole span.
data Ramp { from: F64, to: F64, first_slope: F64, last_slope: F64 }

fn Ramp.change(self) -> F64 { @to - @from }

fn Ramp.at(self, t: F64) -> F64 {
  s = 1.0 - t
  @from + @change() * t * t * (3.0 - 2.0 * t) + t * s * (@first_slope * s - @last_slope * t)
}

// Ramps that meet smoothly, and never go beyond the values at their knots.
fn ramps(values: [F64], lengths: [F64]) -> List<Ramp> {
  rates = List.filled_by(lengths.size, i => (values[i + 1] - values[i]) / lengths[i])
  List.filled_by(lengths.size, i => Ramp {
    from: values[i],
    to: values[i + 1],
    first_slope: blend(rates[max(i - 1, 0)], rates[i]) * lengths[i],
    last_slope: blend(rates[i], rates[min(i + 1, rates.size - 1)]) * lengths[i],
  })
}

// The harmonic mean, or zero at a peak or a trough.
fn blend(a: F64, b: F64) -> F64 {
  if a * b > 0.0 { 2.0 * a * b / (a + b) } else { 0.0 }
}
