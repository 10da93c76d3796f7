// How the sample fares on a small screen.
import browser
import ../geometry/grid { to_pixels }
import ../ink/hairlines { least_screen_width, screen_scale }
import ../outline/outline { bounds }
import ../outline/svg
import ../samples/thicken { thickened }
import ../studio
import ./sample_slider { SampleSlider }

pub var marks_hairlines = true

live size = studio.open_sample.letter_size

pub view ScreenPanel() {
  <section aria-label="Small screens">
    <header>
      <h2>"Small screens"</h2>
      <label><input type="checkbox" checked={edit @marks_hairlines}/>"Mark hairlines"</label>
    </header>
    <Previews/>
    <SampleSlider setting={:letter_size} at={@size}/>
    <Verdict/>
  </section>
}

// Rounding up could show a hairline as 0.50 pixels wide. The nudge allows for error in the floats.
fn rounded_down(width: F64) -> Text { ((width * 100.0 + 0.01).floor() / 100.0).to_fixed(2) }

view Verdict() {
  <div class="verdict" class.has-hairlines={not studio.thin_parts.is_empty()}>
    if studio.thin_parts.map(hairline => hairline.thinnest).min() is some(thinnest) {
      <p id="verdict">
        <strong>{studio.thin_parts.size.with_noun("hairline", "hairlines")}</strong>
        " under {least_screen_width} px, down to {rounded_down(thinnest)} px"
      </p>
      <button
        class="small"
        data-tip="Thicken each nib just enough"
        on.click={studio.apply(sample => sample = thickened(sample))}
      >
        "Thicken"
      </button>
    } else {
      <p id="verdict">"No hairlines at this size."</p>
    }
  </div>
}

// Both canvases have one pixel for each of the small screen's, and the styles enlarge the second.
view Previews() {
  task repaint {
    restart on studio.export.file, @size

    await next_draw()
    paint(document.element("canvas#actual"))
    paint(document.element("canvas#magnified"))
  }

  <div class="previews">
    <figure>
      <div><canvas id="actual" role="img" aria-label="The sample at its actual size"></canvas></div>
      <figcaption>"Actual size"</figcaption>
    </figure>
    <figure>
      <div><canvas id="magnified" role="img" aria-label="The sample’s pixels"></canvas></div>
      <figcaption>"Its pixels"</figcaption>
    </figure>
  </div>
}

fn paint(canvas: HTMLCanvasElement) {
  outlines = studio.tracing.outlines()
  (box, scale) = (bounds(outlines), screen_scale(@size) * to_pixels(1))
  (left, top) = ((F64(box.left) * scale).floor(), (F64(box.top) * scale).floor())
  canvas.width = (F64(box.right) * scale - left).ceil()
  canvas.height = (F64(box.bottom) * scale - top).ceil()
  pen = canvas.get_context("2d") else return
  pen.set_transform(scale, 0, 0, scale, -left, -top)
  for outline in outlines { pen.fill(Path2D(svg.path_data(outline))) }
}
