// Turns the pointer's events on the sheet into changes to the sample.
import extra/gestures
import ../geometry/vector { Vector }
import ../pen/stroke { Stroke }
import ../samples/selection { Selection }
import ../studio
import ./camera
import ./contacts { Contacts }
import ./drawing
import ./grip { Aim, Hold, find, pulled }
import ./replay

// A press is still a click until it has moved this many screen pixels.
const click_slack = 3.0

pub type Tool = shape | draw

data Drag { interruptions: Int, hold: Hold, stroke: Stroke, from: Vector, has_moved: Bool = false }

var drag: Drag? = none
var contacts = Contacts()
var hovered: Hold? = none

pub live finger_edits = @contacts.finger_edits
pub live is_busy = @drag is not none or drawing.is_under_way

// What the pointer is holding, or would hold if it were pressed.
pub live target: Hold? = if @drag is some(held) { held.hold } else { @hovered }

fn hold_at(event: PointerEvent) -> Hold? {
  reach = camera.pixel * (if event.touch { 20.0 } else { 11.0 })
  found = try find(studio.tracing, studio.selection, Aim {
    place: camera.place_of(event),
    pixel: camera.pixel,
    reach,
  })

  if event.shift and found.grip is :spine(_) { Hold { ..found, grip: :whole } } else { found }
}

pub fn let_finger_edit(is_on: Bool) {
  if @contacts.let_finger_edit(is_on) { abandon() }
}

pub fn press(event: PointerEvent) {
  if @contacts.is_first_stylus(event) { let_finger_edit(false) }
  if event.button != 0 { return }
  role = @contacts.press(event)
  if role != :ignored { replay.play.stop() }
  if role is :leader | :panner { abandon() }
  if role != :leader { return }
  if drawing.is_chosen { drawing.extend(event) } else { take_hold(event) }
}

fn take_hold(event: PointerEvent) {
  hold = hold_at(event) else return @contacts.start_panning()
  knot = if hold.grip is :spine(_) { none } else { hold.grip.held_knot() }
  studio.select(Selection { stroke: hold.stroke, knot })
  stroke = studio.open_sample.strokes[hold.stroke]
  @drag = Drag { interruptions: studio.interruptions, hold, stroke, from: camera.place_of(event) }
}

pub fn move(event: PointerEvent) {
  (role, pan) = @contacts.move(event)
  if pan is some(motion) { camera.follow(motion) }
  if role is :palm | :panner { return }

  // Something else, such as Undo or another tab, may have changed the stroke that was held.
  if @drag is some(held) and held.interruptions != studio.interruptions { @drag = none }
  if not @is_busy {
    @hovered = hold_at(event)
  } else if role == :leader {
    if drawing.is_under_way { drawing.extend(event) } else { pull(event) }
  }
}

fn pull(event: PointerEvent) {
  held = @drag else return
  by = camera.place_of(event) - held.from
  if not held.has_moved and by.length() < click_slack * camera.pixel { return }

  @drag = Drag { ..held, has_moved: true }
  stroke = pulled(held.stroke, held.hold.grip, by, camera.pixel, event.shift)
  studio.preview(sample => sample.strokes[held.hold.stroke] = stroke)
  studio.point_out(Selection { stroke: held.hold.stroke, knot: held.hold.grip.held_knot() })
}

pub fn lift(event: PointerEvent) {
  (role, is_tap_on_paper) = @contacts.lift(event)
  if is_tap_on_paper { studio.select(none) }
  if role != :leader { return }
  drawing.finish()
  if @drag.take() is not none { studio.commit() }
  @hovered = hold_at(event)
}

pub fn cancel(event: PointerEvent) {
  if @contacts.cancel(event) == :leader { abandon() }
}

// Until the sheet is zoomed in, a plain turn of the wheel is left to scroll the page.
pub fn turn_wheel(event: PointerEvent) {
  motion = gestures.wheel(event)
  if motion.scale == 1.0 and camera.placement.scale == 1.0 { return }
  event.prevent_default()
  camera.follow(motion)
}

pub fn leave() { @hovered = none }

// Puts back whatever is being dragged or drawn.
pub fn abandon() {
  drawing.discard()
  if @drag.take() is not none { studio.cancel() }
}

pub fn choose_tool(tool: Tool) {
  draws = tool == :draw
  if draws == drawing.is_chosen { return }
  abandon()
  if draws { drawing.choose() } else { drawing.put_down() }
}
