// Turns a line that was drawn by hand into a few knots that are easy to edit.
import ../geometry/cubic { Cubic }
import ../geometry/vector { Vector }
import ./editing { nearest_pressure, placed }
import ./spline
import ./stroke { Angle, Knot, Nib, Stroke }

// The trail is read in even steps. It has a corner where it turns by this many radians within so
// many steps on each side.
const corner_turn = 1.4
const corner_steps = 3

pub data Touch { place: Vector, pressure: F64 }

// Only a stylus can tell how hard it's pressed. Half of its range is an ordinary touch.
pub fn pressure_of(event: PointerEvent) -> F64 {
  if event.pen { event.pressure * 200.0 } else { 100.0 }
}

// The pen that new strokes are drawn with.
pub data Pen { nib: Nib = Nib {}, angle: Angle = 35 }

// Knots are added where the spine is furthest from the trail, until it's within `slack` everywhere.
pub fn stroke_along(trail: [Touch], pen: Pen, slack: F64) -> Stroke {
  require trail.size > 0

  touches = evenly_spaced(trail, slack)
  sharp = corners(touches)
  var kept = Set.of([0] + sharp + [touches.size - 1]).into_list()
  loop {
    knots = kept.map(at => knot_for(touches[at], pen, sharp.has(at)))
    (span, worst) = worst_touch(touches, kept, knots, pen.nib, slack)
      else return Stroke { nib: pen.nib, knots }
    kept.insert(span + 1, worst)
  }
}

fn knot_for(touch: Touch, pen: Pen, is_corner: Bool) -> Knot {
  pressure = nearest_pressure(touch.pressure)
  placed(Knot { x: 0, y: 0, angle: pen.angle, pressure, is_corner }, touch.place)
}

// A quick hand leaves long gaps, and a slow one leaves its tremors.
fn evenly_spaced(trail: [Touch], step: F64) -> List<Touch> {
  var touches: List<Touch> = [trail[0]]
  for touch in trail {
    from = touches[touches.size - 1]
    count = (from.place.distance_to(touch.place) / step).to_int_clamped(low: 0)

    // Pressing harder on the spot spreads the ink, and easing off doesn't take it back.
    if count == 0 {
      touches[touches.size - 1].pressure = max(from.pressure, touch.pressure)
    }

    for i in 1..=count {
      share = F64(i) / F64(count)
      touches.push(Touch {
        place: from.place + (touch.place - from.place) * share,
        pressure: from.pressure + (touch.pressure - from.pressure) * share,
      })
    }
  }

  touches
}

fn corners(touches: [Touch]) -> List<Int> {
  var found = List<Int>()
  for i in corner_steps..touches.size - corner_steps {
    if turn_at(touches, i) < corner_turn { continue }
    if found.last() is some(before) and i - before <= corner_steps {
      if turn_at(touches, i) > turn_at(touches, before) { found[found.size - 1] = i }
    } else {
      found.push(i)
    }
  }

  found
}

fn turn_at(touches: [Touch], at: Int) -> F64 {
  before = touches[at].place - touches[at - corner_steps].place
  after = touches[at + corner_steps].place - touches[at].place
  before.cross(after).atan2(before.dot(after)).abs()
}

// The span and the index of the touch that the knots follow worst, unless all are within the slack.
fn worst_touch(touches: [Touch], kept: [Int], knots: [Knot], nib: Nib, slack: F64) -> (Int, Int)? {
  var worst: (Int, Int)? = none, most = slack
  for span, curve in spline.curves(knots) {
    (first, last) = (kept[span], kept[span + 1])
    path = path_of(curve)
    for at in first + 1..last {
      share = F64(at - first) / F64(last - first)
      pressure = touches[first].pressure * (1.0 - share) + touches[last].pressure * share
      swelling = (nib.width_at(touches[at].pressure) - nib.width_at(pressure)).abs()
      miss = max(distance_to_path(touches[at].place, path), swelling)
      if miss > most { (worst, most) = ((span, at), miss) }
    }
  }

  worst
}

fn path_of(curve: Cubic) -> List<Vector> { List.filled_by(25, i => curve.at(F64(i) / 24.0)) }

pub fn distance_to_path(place: Vector, path: [Vector]) -> F64 {
  var least = F64.infinity()
  for i in 1..path.size {
    least = min(least, place.distance_to_line(path[i - 1], path[i]))
  }

  least
}
