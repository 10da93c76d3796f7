// The Draw tool, which adds strokes by hand.
import ../geometry/vector { Vector }
import ../pen/editing { placed }
import ../pen/sketch { Pen, Touch, pressure_of, stroke_along }
import ../pen/stroke { Knot, Stroke, letter_height, nib_axis, sheet_height, sheet_width }
import ../studio
import ./camera
import ./handles { line_through }

// A new stroke's spine stays within this many screen pixels of the hand's line.
const slack = 2.5

pub var is_chosen = false
pub var pen = Pen {}

var trail: List<Touch> = []

pub live is_under_way = not @trail.is_empty()

// The pen carries on from the stroke that was selected.
pub fn choose() {
  if studio.selected_ink?.stroke is some(held) {
    @pen = Pen { nib: held.nib, angle: held.knots[studio.selection?.knot else 0].angle }
  }

  @is_chosen = true
}

pub fn put_down() { @is_chosen = false }

pub fn set_pen(chosen: Pen) { @pen = chosen }

pub fn extend(event: PointerEvent) {
  at = camera.place_of(event)
  place = Vector { x: at.x.clamp(0.0, F64(sheet_width)), y: at.y.clamp(0.0, F64(sheet_height)) }
  @trail.push(Touch { place, pressure: pressure_of(event) })
}

pub fn finish() {
  if @trail.is_empty() { return }

  // Knots lie on whole pixels, so a finer slack than one couldn't be met.
  studio.add_stroke(stroke_along(@trail, @pen, max(slack * camera.pixel, 1.0)))
  discard()
}

// Adds a stroke that's as tall as a small letter, in the middle of the view.
pub fn add_upright() {
  half = Vector { y: F64(letter_height) / 2.0 }
  knot = Knot { x: 0, y: 0, angle: @pen.angle }
  knots = [-half, half].map(by => placed(knot, camera.middle() + by))
  studio.add_stroke(Stroke { nib: @pen.nib, knots })
}

pub fn discard() { @trail = [] }

// A quick likeness of the stroke that's being drawn, so that tracing doesn't slow the hand.
pub view WetInk() {
  if @is_under_way {
    patches = List.filled_by(@trail.size, i => patch(@trail[max(i - 1, 0)], @trail[i]))
    <path class="wet-ink" stroke-width={@pen.nib.thickness} d={patches.join("")}/>
  }
}

// All the patches go around the same way, so that they don't cancel where they overlap.
fn patch(from: Touch, to: Touch) -> Text {
  axis = nib_axis(F64(@pen.angle))
  side = if axis.cross(to.place - from.place) < 0.0 { -axis } else { axis }
  (a, b) = (side * half_span(from), side * half_span(to))
  "{line_through([from.place - a, from.place + a, to.place + b, to.place - b])}Z"
}

// The patch's own outline adds the nib's thickness.
fn half_span(touch: Touch) -> F64 {
  (@pen.nib.width_at(touch.pressure) - F64(@pen.nib.thickness)) / 2.0
}
