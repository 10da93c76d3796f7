// Sweeps the nib along the spine.
//
// The nib's rim at each station is a ring of points. Joining each ring to the next makes a tube of
// triangles, which lies flat on the paper. The triangles on the rim's leading side lay down ink,
// and they're just those that face up. Where two of them share a side, it cancels, and what's left
// is the sweep's track. That winds around each point once for every time that the nib came over it,
// and never the other way, so a crossing or a fold can only add ink.
import math { pi, tau }
import ../geometry/grid { Point, turn }
import ../geometry/lines { Line }
import ../geometry/vector { Vector }
import ../pen/spine { Station }
import ../pen/stroke { Nib }

// An oval's rim is a polygon, which is inside the true oval by at most this many pixels.
const most_rim_sag = 0.03

// A flat nib's sides are cut into parts, so that its triangles stay close to it as it turns. Only a
// thick nib needs that for its short sides.
const longest_part = 3.0
const longest_short_part = 12.0

// The track's lines come in no order, and may cross or overlap each other.
pub fn track(nib: Nib, stations: [Station]) -> List<Line> {
  require stations.size > 0

  shape = rim(nib, stations.map(station => nib.width_at(station.pressure)).max() else 0.0)
  var lines = List<Line>(), ring = placed(shape, nib, stations[0])

  // The nib's first touch inks everything behind the first ring.
  var is_inked_behind = List.filled(shape.size, true)
  for station in stations[1..] {
    next_ring = placed(shape, nib, station)
    add_strip(edit lines, ring, next_ring, edit is_inked_behind)
    ring = next_ring
  }

  for i, point in ring {
    add_side(edit lines, point, ring[(i + 1) % ring.size], is_inked_behind[i], false)
  }

  lines
}

// Where the nib touches the paper at one station.
pub fn footprint(nib: Nib, station: Station) -> List<Point> {
  placed(rim(nib, nib.width_at(station.pressure)), nib, station)
}

// Each side of the rim sweeps two triangles, an early one that stands on the old ring and a late
// one that stands on the new.
fn add_strip(edit lines: List<Line>, from: [Point], to: [Point], edit is_inked_behind: List<Bool>) {
  last = from.size - 1
  var was_early_inked = turn(from[last], to[0], from[0]) > 0
  for i in 0..=last {
    next = if i == last { 0 } else { i + 1 }
    is_early_inked = turn(from[i], to[next], from[next]) > 0
    is_late_inked = turn(from[i], to[i], to[next]) > 0
    add_side(edit lines, from[i], from[next], is_inked_behind[i], is_early_inked)
    add_side(edit lines, from[i], to[next], is_early_inked, is_late_inked)
    add_side(edit lines, from[i], to[i], is_late_inked, was_early_inked)
    is_inked_behind[i] = is_late_inked
    was_early_inked = is_early_inked
  }
}

// Adds the side between two triangles if just one of them is inked, with that one on its right.
fn add_side(edit lines: List<Line>, a: Point, b: Point, is_right_inked: Bool, is_left_inked: Bool) {
  if is_right_inked == is_left_inked or a == b { return }
  lines.push(if is_right_inked { Line { start: a, end: b } } else { Line { start: b, end: a } })
}

// The rim of a nib that reaches from -1 to 1 each way, clockwise. It has enough points for a nib
// that spreads to this width.
fn rim(nib: Nib, width: F64) -> List<Vector> {
  match nib.shape {
    :oval => {
      count = 4 * (pi / 8.0 * (width / most_rim_sag).sqrt()).ceil().to_int_clamped(low: 2)
      List.filled_by(count, i => Vector.toward(tau * F64(i) / F64(count)))
    }
    :flat => {
      parts = (width / longest_part).ceil().to_int_clamped(low: 1)
      top = List.filled_by(parts + 1, i => Vector { x: 2.0 * F64(i) / F64(parts) - 1.0, y: -1.0 })
      ends = (F64(nib.thickness) / longest_short_part).ceil().to_int_clamped(low: 1)
      right =
        List.filled_by(ends - 1, i => Vector { x: 1.0, y: 2.0 * F64(i + 1) / F64(ends) - 1.0 })
      half = top + right
      half + half.map(corner => -corner)
    }
  }
}

fn placed(shape: [Vector], nib: Nib, station: Station) -> List<Point> {
  along = station.axis() * (nib.width_at(station.pressure) / 2.0)
  across = station.axis().perpendicular() * (F64(nib.thickness) / 2.0)
  shape.map(corner => Point.nearest(station.center + along * corner.x + across * corner.y))
}
