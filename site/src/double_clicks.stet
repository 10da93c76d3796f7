// Keeps the rest of a double click from the page, once its first half has closed a dialog.
import browser
import ./geometry/vector { Vector }

const most_milliseconds = 500.0
const most_pixels = 24.0

// A click on a dialog, or on its backdrop.
data Click { dialog: Element, place: Vector, time: F64 }

fn dialog_of(event: Event) -> Element? { event.target_element?.closest("dialog") }
fn place_of(event: MouseEvent) -> Vector { Vector { x: event.client_x, y: event.client_y } }

// When it happened, which on a busy page is well before it's heard. Its stamp alone would say, but
// a page test's clock doesn't move that.
fn time_of(event: Event) -> F64 {
  window.performance.now() - (Event("now").time_stamp - event.time_stamp)
}

fn Click.has_just_closed(self, press: MouseEvent) -> Bool {
  not @dialog.is_connected
    and time_of(press) - @time <= most_milliseconds
    and place_of(press).distance_to(@place) <= most_pixels
}

// It listens on each event's way down, and so comes before every control.
pub view DoubleClickGuard() {
  var last: Click? = none
  var is_stray = false

  fn note_lift(event: MouseEvent) {
    dialog = dialog_of(event) else return
    @last = Click { dialog, place: place_of(event), time: time_of(event) }
  }

  // If the dialog is still there, that click didn't close it, though this key may.
  fn note_key() {
    if @last is some(click) and click.dialog.is_connected { @last = none }
  }

  // A press on a dialog that she has opened since is no part of the double click.
  fn judge_press(event: MouseEvent) {
    @is_stray = dialog_of(event) is none and @last is some(click) and click.has_just_closed(event)
    drop_if_stray(event)
  }

  fn drop_if_stray(event: Event) {
    if not @is_stray { return }
    event.prevent_default()
    event.stop_propagation()
  }

  task listen {
    window.on_pointerup(event => note_lift(event), capture: true)
    window.on_keydown(_ => note_key(), capture: true)
    window.on_pointerdown(event => judge_press(event), capture: true)
    window.on_touchstart(event => drop_if_stray(event), capture: true, passive: false)
    window.on_mousedown(event => drop_if_stray(event), capture: true)

    // A key's click has a count of zero.
    window.on_click(event => if event.detail > 0 { drop_if_stray(event) }, capture: true)
    await until false
  }
}
