// How the sheet lies on the screen.
import page
import ../geometry/vector { Vector }
import ../pen/stroke { sheet_height, sheet_width }

const sheet = Vector { x: F64(sheet_width), y: F64(sheet_height) }

var frame = sheet

// The size of one screen pixel, in the sheet's pixels.
pub live pixel = 1.0 / fitting_scale(@frame)

task measure_frame {
  loop {
    await next_draw()
    if page.rect("#sheet") is some(box) { @frame = Vector { x: box.width, y: box.height } }
    await Window.wait_for(["resize"])
  }
}

// The browser fits the whole sheet in the middle of its frame.
fn fitting_scale(size: Vector) -> F64 { max(min(size.x / sheet.x, size.y / sheet.y), 0.01) }

pub fn place_of(event: PointerEvent) -> Vector {
  size = Vector { x: event.width, y: event.height }
  (Vector { x: event.x, y: event.y } - size / 2.0) / fitting_scale(size) + sheet / 2.0
}
