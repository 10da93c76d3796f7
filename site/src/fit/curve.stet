// Fits one curve to a stretch of an edge. The result is only a guess, which still has to be
// measured.
import ../geometry/cubic { Cubic }
import ../geometry/grid { Point }
import ../geometry/vector { Vector }
import ../outline/segment { Bend }
import ./least_squares { Equations }
import ./rail { Rail }
import ./stops { Stop }

pub type Degree = quadratic | cubic

const mark_count = 12
const rounds = 4

// A miss along the edge does no harm, so it counts for little beside a miss across it.
const sliding_weight = 0.002
const smoothness_weight = 1000.0

// A place on the edge, and the moment at which the curve is thought to pass it.
data Mark { place: Vector, t: F64 }

pub fn fit(rail: Rail, from: Stop, to: Stop, degree: Degree) -> Bend? {
  (start, end) = (rail.places[from.index], rail.places[to.index])
  begun = rail.distances[from.index]
  length = rail.distances[to.index] - begun
  var marks = List.filled_by(mark_count, i => {
    t = (F64(i) + 0.5) / F64(mark_count)
    Mark { place: rail.place_at(begun + length * t), t }
  })

  var curve = Cubic { a: start, b: (start * 2.0 + end) / 3.0, c: (start + end * 2.0) / 3.0, d: end }
  for round in 0..rounds {
    curve = improved(curve, marks, from, to, degree, if round == 0 { 1.0 } else { sliding_weight })
    for edit mark in marks { mark.t = nearer_moment(curve, mark) }
  }

  if not is_sensible(curve.b - start, from, length) or not is_sensible(end - curve.c, to, length) {
    return none
  }

  match degree {
    :quadratic => Bend.quadratic(Point.nearest(start + (curve.b - start) * 1.5))
    :cubic => Bend.cubic(Point.nearest(curve.b), Point.nearest(curve.c))
  }
}

// Moves the control points to bring the curve closest to the marks. The unknowns are how far each
// one moves. A quadratic has a single control point, which moves both of its cubic's together.
fn improved(
  curve: Cubic,
  marks: [Mark],
  from: Stop,
  to: Stop,
  degree: Degree,
  sliding: F64,
) -> Cubic {
  var equations = Equations()
  for mark in marks {
    (t, s) = (mark.t, 1.0 - mark.t)
    (first, second) = (3.0 * s * s * t, 3.0 * s * t * t)
    (along, miss) = (curve.velocity(t).unit(), mark.place - curve.at(t))
    across = along.perpendicular()
    equations.add(factors(across, first, second, degree), miss.dot(across), 1.0)
    equations.add(factors(along, first, second, degree), miss.dot(along), sliding)
  }

  if from.direction?.perpendicular() is some(across) {
    equations.add(
      factors(across, 1.0, 0.0, degree),
      (curve.a - curve.b).dot(across),
      smoothness_weight,
    )
  }

  if to.direction?.perpendicular() is some(across) {
    equations.add(
      factors(across, 0.0, 1.0, degree),
      (curve.d - curve.c).dot(across),
      smoothness_weight,
    )
  }

  moves = equations.solve()
  first_move = Vector { x: moves[0], y: moves[1] }
  second_move = if degree == :cubic { Vector { x: moves[2], y: moves[3] } } else { first_move }
  Cubic { ..curve, b: curve.b + first_move, c: curve.c + second_move }
}

// How each unknown moves a place in a direction, given how much the two control points pull on it.
fn factors(direction: Vector, first: F64, second: F64, degree: Degree) -> [F64; 4] {
  match degree {
    :quadratic => [direction.x * (first + second), direction.y * (first + second), 0.0, 0.0]
    :cubic => [direction.x * first, direction.y * first, direction.x * second, direction.y * second]
  }
}

fn nearer_moment(curve: Cubic, mark: Mark) -> F64 {
  velocity = curve.velocity(mark.t)
  step = (mark.place - curve.at(mark.t)).dot(velocity) / max(velocity.dot(velocity), 1e-9)
  (mark.t + step).clamp(0.0, 1.0)
}

// A handle mustn't point backward or fly off. One that isn't a number fails this too.
fn is_sensible(handle: Vector, stop: Stop, length: F64) -> Bool {
  handle.length() <= 1.5 * length and (stop.direction?.dot(handle.unit()) else 1.0) > 0.995
}
