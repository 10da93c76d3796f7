// A slow, plain account of where a stroke's ink is. It knows nothing of triangles or windings.
import ../geometry/vector { Vector }
import ../pen/spine { Station, stations }
import ../pen/stroke { Angle, Knot, Nib, Pressure, Stroke, nib_axis }

// Knots on a small, coarse lattice make strokes that cross, fold and retrace themselves exactly.
pub type Cell = Int where 0 <= it <= 4
pub data Move { column: Cell, row: Cell, angle: Angle, pressure: Pressure, is_corner: Bool }
pub data Tangle { nib: Nib, moves: List<Move> } where 1 <= moves.size <= 6

pub fn Tangle.stroke(self) -> Stroke {
  knots = @moves.map(move => Knot {
    x: 300 + 30 * move.column,
    y: 300 + 30 * move.row,
    angle: move.angle,
    pressure: move.pressure,
    is_corner: move.is_corner,
  })

  Stroke { nib: @nib, knots }
}

// Knots that are this close leave the nib turning and spreading on the spot.
pub data Spin { tangle: Tangle }

pub fn Spin.stroke(self) -> Stroke {
  var stroke = @tangle.stroke()
  for i, move in @tangle.moves {
    (stroke.knots[i].x, stroke.knots[i].y) = (360 + move.column, 360 + move.row)
  }

  stroke
}

// Places that are spread over a tangle and the paper around it, and that avoid round numbers.
pub fn probes() -> List<Vector> {
  List.filled_by(150, i => Vector {
    x: 240.0 + (F64(i) * 0.754878).floor_mod(1.0) * 240.0,
    y: 240.0 + (F64(i) * 0.569840).floor_mod(1.0) * 240.0,
  })
}

pub fn through(places: [(Int, Int)], nib: Nib = Nib {}, angle: Int = 35) -> Stroke {
  Stroke { nib, knots: places.map(((x, y)) => Knot { x, y, angle }) }
}

// A figure of eight. Its diagonals are straight, so it crosses itself at exactly (300, 300).
pub fn eight(nib: Nib) -> Stroke {
  var stroke = through(
    [(400, 300), (360, 250), (234, 355), (200, 300), (240, 250), (366, 355), (400, 300)],
    nib,
  )
  for at in [1, 2, 4, 5] { stroke.knots[at].is_corner = true }
  stroke
}

data Touch { center: Vector, axis: Vector, width: F64 }

pub type Model { nib: Nib, touches: List<Touch> }

// The nib touches the paper many times between one station and the next.
pub fn Model.new(stroke: Stroke) -> Model {
  found = stations(stroke)
  var touches = List<Touch>()
  for i, station in found {
    before = found[max(i - 1, 0)]
    for step in 0..16 {
      touches.push(touch_between(stroke.nib, before, station, F64(step + 1) / 16.0))
    }
  }

  Model { nib: stroke.nib, touches }
}

fn touch_between(nib: Nib, a: Station, b: Station, share: F64) -> Touch {
  Touch {
    center: a.center + (b.center - a.center) * share,
    axis: nib_axis(a.angle + (b.angle - a.angle) * share),
    width: nib.width_at(a.pressure + (b.pressure - a.pressure) * share),
  }
}

// Whether a place is ink or paper, or none if it's within `margin` of the edge and could be either.
pub fn Model.is_inked(self, place: Vector, margin: F64) -> Bool? {
  var is_close = false
  for touch in @touches {
    clearance = @clearance(touch, place)
    if clearance < -margin { return true }

    // The nib can move a little between two touches.
    if clearance < margin + 0.6 { is_close = true }
  }

  if is_close { none } else { false }
}

// How far a place is outside the nib, or inside if it's negative. The true distance is no less.
fn Model.clearance(self, touch: Touch, place: Vector) -> F64 {
  (dx, dy) = (place.x - touch.center.x, place.y - touch.center.y)
  along = (dx * touch.axis.x + dy * touch.axis.y).abs()
  across = (dx * touch.axis.y - dy * touch.axis.x).abs()
  (a, b) = (touch.width / 2.0, F64(@nib.thickness) / 2.0)
  to_box = max(along - a, across - b)
  if @nib.shape == :flat { return to_box }
  to_oval = (((along / a) * (along / a) + (across / b) * (across / b)).sqrt() - 1.0) * b
  if to_oval < 0.0 { to_oval } else { max(to_oval, to_box) }
}
