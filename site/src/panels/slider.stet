// A slider that a stray touch doesn't move. It knows nothing of samples or of Undo.
import ./finger { Finger }
import ./setting { Setting }

// A movement is one or more of `on.slide`, and then either `on.finish` or `on.take_back`. That one
// is given the value that the movement began at.
pub view Slider(setting: Setting, at: Int, on.slide: Int, on.finish, on.take_back: Int) {
  var finger: Finger? = none

  // The browser moves the thumb as soon as a finger lands, so that value waits here until the touch
  // is known to be a tap or a drag.
  var under_finger: Int? = none

  // Where the slider was before the movement that's under way.
  var start: Int? = none

  fn slide(to: Int) {
    if @finger is some(touch) {
      @under_finger = to
      if touch.intent() != :drag { return }
    }

    @start = @start else at
    on.slide(to)
  }

  fn finish() {
    if @start.take() is not none { on.finish() }
  }

  fn take_back() {
    if @start.take() is some(earlier) { on.take_back(earlier) }
  }

  fn press(event: PointerEvent) {
    @finger = if event.touch { Finger(event) } else { none }
    @under_finger = none
  }

  fn move(event: PointerEvent) {
    if edit @finger is some(touch) { touch.follow(event) }
  }

  fn lift(event: PointerEvent) {
    move(event)
    if @finger.take() is some(touch) {
      if touch.intent() == :stray { return take_back() }
      if @under_finger is some(to) { slide(to) }
    }

    finish()
  }

  // The finger is kept, since the browser may go on sliding under one that it has taken for
  // scrolling.
  fn cancel() {
    if edit @finger is some(touch) { touch.cancel() }
    take_back()
  }

  // Once a view has gone, only an awaited call reaches its handler.
  action finish_unseen() {
    skip if running

    if @start.take() is not none { await on.finish() }
  }

  task finish_when_removed {
    on_exit(() => finish_unseen())
    await until false
  }

  <label class="slider" on.pointermove={move(event)}>
    <span>{setting.label}</span>
    <input
      type="range"
      aria-label={setting.label}
      aria-valuetext={setting.shown(at)}
      min={setting.limits.least}
      max={setting.limits.most}
      step={setting.step}
      value={at}
      on.pointerdown={press(event)}
      on.pointerup={lift(event)}
      on.pointercancel={cancel()}
      on.touchend={@finger = none}
      on.touchcancel={@finger = none}
      on.input={slide(value)}
      on.change={finish()}
    />
    <span class="number" aria-hidden="true">{setting.shown(at)}</span>
  </label>
}
