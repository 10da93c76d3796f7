// Joins knots by John Hobby's splines, as Metafont does. They look as a hand would have drawn them,
// and need no handles.
import math { pi, tau }
import ../geometry/cubic { Cubic }
import ../geometry/vector { Vector }
import ./stroke { Knot }

// One curve from each knot to the next.
pub fn curves(knots: [Knot]) -> List<Cubic> {
  var found = List<Cubic>(), first = 0
  for last in 1..knots.size {
    if is_break(knots, last) {
      found.append(smooth_curves(knots[first..=last].map(knot => knot.place())))
      first = last
    }
  }

  found
}

// A knot that lies on its neighbor gives the spine no direction, so it counts as a corner.
fn is_break(knots: [Knot], at: Int) -> Bool {
  place = knots[at].place()
  at == knots.size - 1
    or knots[at].is_corner
    or place == knots[at - 1].place()
    or place == knots[at + 1].place()
}

fn smooth_curves(places: [Vector]) -> List<Cubic> {
  chords = List.filled_by(places.size - 1, i => places[i + 1] - places[i])
  turns = List.filled_by(places.size, i => {
    if 0 < i < chords.size { angle_between(chords[i - 1], chords[i]) } else { 0.0 }
  })

  departures = departure_angles(chords.map(chord => chord.length()), turns)
  List.filled_by(chords.size, i => {
    (leaving, arriving) = (departures[i], -turns[i + 1] - departures[i + 1])
    Cubic {
      a: places[i],
      b: places[i] + rotated(chords[i], leaving) * handle_length(leaving, arriving),
      c: places[i + 1] - rotated(chords[i], -arriving) * handle_length(arriving, leaving),
      d: places[i + 1],
    }
  })
}

// The angle from each chord at which the curve leaves its knot, such that it bends equally on both
// sides of the knot and not at all at its ends. That's a tridiagonal system, which one pass forward
// and one back will solve.
fn departure_angles(lengths: [F64], turns: [F64]) -> List<F64> {
  last = lengths.size
  if last == 1 { return [0.0, 0.0] }

  // After the forward pass, the true angle i is angles[i] - weights[i] * the true angle i + 1.
  var angles: List<F64> = [-turns[1] / 2.0], weights: List<F64> = [0.5]
  for i in 1..last {
    (before, after) = (1.0 / lengths[i - 1], 1.0 / lengths[i])
    pivot = 2.0 * (before + after) - before * weights[i - 1]
    angles.push((-2.0 * before * turns[i] - after * turns[i + 1] - before * angles[i - 1]) / pivot)
    weights.push(after / pivot)
  }

  angles.push(-angles[last - 1] / (2.0 - weights[last - 1]))
  for i in reverse 0..last { angles[i] -= weights[i] * angles[i + 1] }
  angles
}

// Hobby's formula, as a share of the chord. It's limited so that a hairpin can't fling the curve
// off.
fn handle_length(near: F64, far: F64) -> F64 {
  twist =
    (near.sin() - far.sin() / 16.0) * (far.sin() - near.sin() / 16.0) * (near.cos() - far.cos())
  room = 3.0 * (1.0 + 0.618 * near.cos() + 0.382 * far.cos())
  min((2.0 + 1.41421 * twist) / max(room, 0.001), 1.2)
}

fn angle_between(from: Vector, to: Vector) -> F64 {
  (to.angle() - from.angle() + pi).floor_mod(tau) - pi
}

fn rotated(vector: Vector, radians: F64) -> Vector {
  vector * radians.cos() + vector.perpendicular() * radians.sin()
}
