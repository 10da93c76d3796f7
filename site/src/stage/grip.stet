// What the pointer can take hold of, and what pulling on it does to a stroke.
import ../geometry/grid { Point }
import ../geometry/vector { Vector }
import ../ink/ink { Ink }
import ../pen/editing { knot_at, moved, nearest_angle, nearest_pressure, shifted }
import ../pen/spine { Station }
import ../pen/stroke { Knot, Nib, Stroke, nib_axis }
import ../samples/selection { Selection }
import ../samples/tracing { Tracing }

// The handles stand this many screen pixels beyond the nib's tips, to keep clear of the knot.
const handle_gap = 22.0
const snap_degrees = 15.0

pub type Grip = knot(Size) | angle(Size) | pressure(Size) | spine(Station) | whole

pub data Hold { stroke: Size, grip: Grip }

// Where a pointer is on the sheet, how big a screen pixel is there, and how far it may miss by.
pub data Aim { place: Vector, pixel: F64, reach: F64 }

// From a knot to its angle's handle. The pressure's handle is as far the other way.
pub fn handle_arm(nib: Nib, knot: Knot, pixel: F64) -> Vector {
  nib_axis(F64(knot.angle)) * (F64(nib.width) * F64(knot.pressure) / 200.0 + handle_gap * pixel)
}

// The parts of the selected stroke come first, and then any stroke's ink, from the top down.
pub fn find(tracing: Tracing, selection: Selection?, aim: Aim) -> Hold? {
  if selection is some(chosen) and tracing.inks.get(chosen.stroke) is some(ink) {
    if part_of(ink, chosen.knot, aim) is some(grip) { return Hold { stroke: chosen.stroke, grip } }
  }

  stroke = try tracing.inks.find_last_where(ink => {
    ink.outline.covers(Point.nearest(aim.place)) or station_near(ink, aim) is not none
  })

  Hold { stroke, grip: :whole }
}

fn part_of(ink: Ink, selected_knot: Size?, aim: Aim) -> Grip? {
  var targets = List<(Grip, Vector)>()
  if selected_knot is some(at) and ink.stroke.knots.get(at) is some(knot) {
    // Of two knots in one place, this keeps hold of the selected one.
    arm = handle_arm(ink.stroke.nib, knot, aim.pixel)
    targets.push((:knot(at), knot.place()))
    targets.push((:angle(at), knot.place() + arm))
    targets.push((:pressure(at), knot.place() - arm))
  }

  for at, knot in ink.stroke.knots { targets.push((:knot(at), knot.place())) }
  (grip, place) = try targets.min_by(target => target.1.distance_to(aim.place))
  if place.distance_to(aim.place) <= aim.reach { return grip }
  Grip.spine(try station_near(ink, aim))
}

// The spine is easier to miss than a knot, which leaves some ink to move the whole stroke by.
fn station_near(ink: Ink, aim: Aim) -> Station? {
  var nearest: Station? = none, least = aim.reach / 2.0
  for i in 1..ink.stations.size {
    distance = aim.place.distance_to_line(ink.stations[i - 1].center, ink.stations[i].center)
    if distance <= least { (nearest, least) = (ink.stations[i], distance) }
  }

  nearest
}

// The knot that's held. On the spine, that's the one that a pull will add.
pub fn Grip.held_knot(self) -> Size? {
  match self {
    :knot(at) | :angle(at) | :pressure(at) => at
    :spine(station) => station.span + 1
    :whole => none
  }
}

// The stroke after a pull of `by` since it was gripped.
pub fn pulled(take stroke: Stroke, grip: Grip, by: Vector, pixel: F64, snaps: Bool) -> Stroke {
  match grip {
    :whole => return shifted(stroke, by)
    :knot(at) => stroke.knots[at] = moved(stroke.knots[at], by)
    :spine(station) => stroke.knots.insert(station.span + 1, moved(knot_at(station), by))
    :angle(at) => {
      degrees = -(handle_arm(stroke.nib, stroke.knots[at], pixel) + by).angle().to_degrees()
      step = if snaps { snap_degrees } else { 1.0 }
      stroke.knots[at].angle = nearest_angle((degrees / step).round() * step)
    }
    :pressure(at) => {
      knot = stroke.knots[at]
      spread = -2.0 * by.dot(nib_axis(F64(knot.angle)))
      stroke.knots[at].pressure =
        nearest_pressure(F64(knot.pressure) + 100.0 * spread / F64(stroke.nib.width))
    }
  }

  stroke
}
