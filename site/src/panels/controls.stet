// The controls that the panels share.
import icons { Icon }
import ../limits { Limits }
import ../studio

// A touch is still a tap until it has gone this many pixels.
const tap_slack = 10.0

// A finger on a slider: where it landed, the furthest that it has gone each way, and the value that
// the browser has put under it.
data Finger {
  landing: PointerEvent,
  across: F64 = 0.0,
  down: F64 = 0.0,
  value: Int? = none,
  is_canceled: Bool = false,
}

fn Finger.follow(edit self, event: PointerEvent) {
  @across = max(@across, (event.client_x - @landing.client_x).abs())
  @down = max(@down, (event.client_y - @landing.client_y).abs())
}

fn Finger.is_stray(self) -> Bool { @is_canceled or @down > max(@across, tap_slack) }
fn Finger.is_dragging(self) -> Bool { @across > tap_slack and not @is_stray() }

// The sample follows the slider as it moves, and the whole movement is one step to undo. The
// browser moves it as soon as a finger lands, so that value waits until the touch is a tap or a
// drag.
pub view Slider(label: Str, shown: Str, at: Int, limits: Limits, step: Int = 1, on.slide: Int) {
  var finger: Finger? = none

  // Where the slider was before the movement that's under way.
  var start: Int? = none

  fn slide(to: Int) {
    if edit @finger is some(touch) {
      touch.value = to
      if not touch.is_dragging() { return }
    }

    @start = @start else at
    on.slide(to)
  }

  fn finish() {
    if @start.take() is not none { studio.commit() }
  }

  // The pen isn't part of a sample, so only sliding back restores it.
  fn take_back() {
    earlier = @start.take() else return
    studio.finish_typing()
    on.slide(earlier)
    studio.cancel()
  }

  fn move(event: PointerEvent) {
    if edit @finger is some(touch) and touch.landing.id == event.id { touch.follow(event) }
  }

  fn lift(event: PointerEvent) {
    move(event)
    if @finger.take() is some(touch) {
      if touch.is_stray() { return take_back() }
      if touch.value is some(to) { slide(to) }
    }

    finish()
  }

  // The browser may go on sliding under a finger that it has taken for scrolling.
  fn cancel() {
    if edit @finger is some(touch) { touch.is_canceled = true }
    take_back()
  }

  task finish_when_removed {
    on_exit(() => finish())
    await until false
  }

  <label class="slider" on.pointermove={move(event)}>
    <span>{label}</span>
    <input
      type="range"
      aria-label={label}
      aria-valuetext={shown}
      min={limits.least}
      max={limits.most}
      step={step}
      value={at}
      on.pointerdown={@finger = if event.touch { Finger { landing: event } } else { none }}
      on.pointerup={lift(event)}
      on.pointercancel={cancel()}
      on.touchend={@finger = none}
      on.touchcancel={@finger = none}
      on.input={slide(value)}
      on.change={finish()}
    />
    <span class="number" aria-hidden="true">{shown}</span>
  </label>
}

pub view Choice(label: Str, is_chosen: Bool, ...button) {
  <button type="button" aria-pressed={is_chosen} ...>{label}</button>
}

pub view IconButton(label: Str, children: view(), ...button) {
  <button type="button" class="ghost icon" aria-label={label} data-tip={label} ...>
    children()
  </button>
}

pub view UndoButtons() {
  <IconButton label="Undo" disabled={not studio.can_undo} on.click={studio.go_back()}>
    <Icon name={icons.undo_2}/>
  </IconButton>
  <IconButton label="Redo" disabled={not studio.can_redo} on.click={studio.go_forward()}>
    <Icon name={icons.redo_2}/>
  </IconButton>
}
