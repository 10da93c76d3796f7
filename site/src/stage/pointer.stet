// Turns the pointer's events on the sheet into changes to the sample.
import extra/gestures
import ../geometry/vector { Vector }
import ../pen/stroke { Stroke }
import ../samples/selection { Selection }
import ../studio
import ./camera
import ./drawing
import ./grip { Aim, Hold, find, pulled }
import ./replay

// A press is still a click until it has moved this many screen pixels.
const click_slack = 3.0

pub type Tool = shape | draw

data Drag { interruptions: Int, hold: Hold, stroke: Stroke, from: Vector, has_moved: Bool = false }

var drag: Drag? = none

// The pointer that was pressed last. No other can drag or draw.
var leader = PointerEvent {}

// These pan and zoom, whenever nothing is being dragged.
var fingers = gestures.Pointers.new()
var is_panning = false

// The switch "Edit with a finger", which is none until a stylus has pressed on the sheet.
pub var finger_edits: Bool? = none

// While that's off, touches go here in place of `fingers`. All that they can do is pinch.
var pinch = gestures.Pointers.new()

var hovered: Hold? = none

pub live is_busy = @drag is not none or drawing.is_under_way

// What the pointer is holding, or would hold if it were pressed.
pub live target: Hold? = if @drag is some(held) { held.hold } else { @hovered }

fn hold_at(event: PointerEvent) -> Hold? {
  reach = camera.pixel * (if event.touch { 20.0 } else { 11.0 })
  found = try find(studio.tracing, studio.selection, Aim {
    place: camera.place_of(event),
    pixel: camera.pixel,
    reach,
  })

  if event.shift and found.grip is :spine(_) { Hold { ..found, grip: :whole } } else { found }
}

// The hand that holds a stylus often rests on the screen.
fn is_palm(event: PointerEvent) -> Bool {
  event.touch and @fingers.count() > 0 and (@leader.pen or only_pinches(event))
}

fn only_pinches(event: PointerEvent) -> Bool { event.touch and @finger_edits == false }

pub fn let_finger_edit(is_on: Bool) {
  @finger_edits = is_on

  // A palm may be on the sheet already.
  if only_pinches(@leader) {
    abandon()
    @fingers = gestures.Pointers.new()
  }
}

pub fn press(event: PointerEvent) {
  if event.pen and @finger_edits is none { let_finger_edit(false) }
  if event.button != 0 or is_palm(event) { return }
  replay.play.stop()
  if only_pinches(event) { return @pinch.press(event) }
  abandon()

  // A palm may have landed first, and doesn't make a pinch with the stylus.
  @pinch = gestures.Pointers.new()
  if event.pen { @fingers = gestures.Pointers.new() }
  @fingers.press(event)
  @leader = event

  // A second finger makes a pinch, and so the first wasn't meant as a drag.
  @is_panning = @fingers.count() > 1 or (not drawing.is_chosen and hold_at(event) is none)
  if @is_panning { return }
  if drawing.is_chosen { drawing.extend(event) } else { take_hold(event) }
}

fn take_hold(event: PointerEvent) {
  hold = hold_at(event) else return
  knot = if hold.grip is :spine(_) { none } else { hold.grip.held_knot() }
  studio.select(Selection { stroke: hold.stroke, knot })
  stroke = studio.open_sample.strokes[hold.stroke]
  @drag = Drag { interruptions: studio.interruptions, hold, stroke, from: camera.place_of(event) }
}

pub fn move(event: PointerEvent) {
  if @pinch.move(event) is some(motion) and motion.pointer_count > 1 { camera.follow(motion) }
  if only_pinches(event) { return }
  if @fingers.move(event) is some(motion) and @is_panning { return camera.follow(motion) }

  // Something else, such as Undo or another tab, may have changed the stroke that was held.
  if @drag is some(held) and held.interruptions != studio.interruptions { @drag = none }
  if not @is_busy {
    @hovered = hold_at(event)
  } else if event.id == @leader.id {
    if drawing.is_under_way { drawing.extend(event) } else { pull(event) }
  }
}

fn pull(event: PointerEvent) {
  held = @drag else return
  by = camera.place_of(event) - held.from
  if not held.has_moved and by.length() < click_slack * camera.pixel { return }

  @drag = Drag { ..held, has_moved: true }
  stroke = pulled(held.stroke, held.hold.grip, by, camera.pixel, event.shift)
  studio.preview(sample => sample.strokes[held.hold.stroke] = stroke)
  studio.point_out(Selection { stroke: held.hold.stroke, knot: held.hold.grip.held_knot() })
}

pub fn lift(event: PointerEvent) {
  @pinch.lift(event)
  if only_pinches(event) { return }
  if @fingers.lift(event) and @is_panning { studio.select(none) }
  if event.id != @leader.id { return }
  drawing.finish()
  if @drag.take() is not none { studio.commit() }
  @hovered = hold_at(event)
}

pub fn cancel(event: PointerEvent) {
  @pinch.cancel(event)
  @fingers.cancel(event)
  if event.id == @leader.id { abandon() }
}

// Until the sheet is zoomed in, a plain turn of the wheel is left to scroll the page.
pub fn turn_wheel(event: PointerEvent) {
  motion = gestures.wheel(event)
  if motion.scale == 1.0 and camera.placement.scale == 1.0 { return }
  event.prevent_default()
  camera.follow(motion)
}

pub fn leave() { @hovered = none }

// Puts back whatever is being dragged or drawn.
pub fn abandon() {
  drawing.discard()
  if @drag.take() is not none { studio.cancel() }
}

pub fn choose_tool(tool: Tool) {
  draws = tool == :draw
  if draws == drawing.is_chosen { return }
  abandon()
  if draws { drawing.choose() } else { drawing.put_down() }
}
