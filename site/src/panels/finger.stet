// Tells what a finger on a slider means by where it goes.

// A touch is still a tap until it has gone this many pixels.
const tap_slack = 10.0

// A stray touch was meant to scroll the page, or was canceled by the system.
pub type Intent = tap | drag | stray

// Where the finger landed, and the furthest that it has gone each way.
pub type Finger { landing: PointerEvent, across: F64, down: F64, is_canceled: Bool }

pub fn Finger.new(landing: PointerEvent) -> Finger {
  Finger { landing, across: 0.0, down: 0.0, is_canceled: false }
}

pub fn Finger.follow(edit self, event: PointerEvent) {
  if event.id != @landing.id { return }
  @across = max(@across, (event.client_x - @landing.client_x).abs())
  @down = max(@down, (event.client_y - @landing.client_y).abs())
}

pub fn Finger.cancel(edit self) { @is_canceled = true }

pub fn Finger.intent(self) -> Intent {
  if @is_canceled or @down > max(@across, tap_slack) { return :stray }
  if @across > tap_slack { :drag } else { :tap }
}
