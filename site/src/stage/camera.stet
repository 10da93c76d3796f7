// How the sheet lies on the screen. The browser fits the `<svg>`'s viewBox in the middle of its
// frame, and the sheet is zoomed and panned within that viewBox.
import page
import extra/gestures { Motion, Placement }
import ../geometry/vector { Vector }
import ../pen/stroke { sheet_height, sheet_width }

const sheet = Vector { x: F64(sheet_width), y: F64(sheet_height) }
pub const most_zoom = 8.0

var frame = sheet
pub var placement = Placement {}

pub live transform = "translate({@placement.x} {@placement.y}) scale({@placement.scale})"

// The size of one screen pixel, in the sheet's pixels.
pub live pixel = 1.0 / (fitting_scale(@frame) * @placement.scale)

task measure_frame {
  await next_draw()
  await page.watch_rect("#sheet", found => {
    if found is some(box) { @frame = Vector { x: box.width, y: box.height } }
  })
}

fn fitting_scale(size: Vector) -> F64 { max(min(size.x / sheet.x, size.y / sheet.y), 0.01) }

fn in_view_box(x: F64, y: F64, size: Vector) -> Vector {
  (Vector { x, y } - size / 2.0) / fitting_scale(size) + sheet / 2.0
}

pub fn place_of(event: PointerEvent) -> Vector {
  at = in_view_box(event.x, event.y, Vector { x: event.width, y: event.height })
  (x, y) = @placement.point_under(at.x, at.y)
  Vector { x, y }
}

// The place on the sheet that's in the middle of the view.
pub fn middle() -> Vector {
  (x, y) = @placement.point_under(sheet.x / 2.0, sheet.y / 2.0)
  Vector { x, y }
}

// Pans by a tenth of the view.
pub fn look_toward(direction: Vector) {
  (dx, dy) = (-direction.x * sheet.x / 10.0, -direction.y * sheet.y / 10.0)
  move(Motion { x: 0.0, y: 0.0, dx, dy })
}

// Follows a drag, a pinch or the wheel, which is measured on the screen.
pub fn follow(motion: Motion) {
  (at, scale) = (in_view_box(motion.x, motion.y, @frame), fitting_scale(@frame))
  move(Motion { ..motion, x: at.x, y: at.y, dx: motion.dx / scale, dy: motion.dy / scale })
}

// Zooms about the middle. A factor of zero goes all the way out.
pub fn zoom_by(factor: F64) {
  if factor == 0.0 {
    @placement = Placement {}
  } else {
    move(Motion { x: sheet.x / 2.0, y: sheet.y / 2.0, scale: factor })
  }
}

// The sheet always covers the viewBox, so it can't be lost.
fn move(motion: Motion) {
  @placement.follow(motion, min_scale: 1.0, max_scale: most_zoom)
  slack = sheet * (1.0 - @placement.scale)
  @placement.x = @placement.x.clamp(slack.x, 0.0)
  @placement.y = @placement.y.clamp(slack.y, 0.0)
}
