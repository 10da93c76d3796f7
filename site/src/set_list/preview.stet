// The ticked samples at their actual size, side by side on one baseline.
import ../geometry/grid { steps_per_pixel, to_pixels }
import ../ink/hairlines { screen_scale }
import ../pen/stroke { baseline, letter_height }
import ../samples/pictures { Picture }
import ./state

// These are in steps of the grid, as the pictures are.
const gap = letter_height * steps_per_pixel / 2
const line = baseline * steps_per_pixel

// A picture only moves sideways, so each keeps the sheet's baseline.
data Placed { key place: Size, picture: Picture, shift: Int }
data Strip { pictures: List<Placed> = [], width: Int = gap, rise: Int = 0, drop: Int = 0 }

live strip = {
  var laid = Strip {}
  for row in state.listing.ticked() {
    picture = row.figures?.picture else continue
    laid.pictures.push(Placed { place: row.place, picture, shift: laid.width - picture.box.left })
    laid.width += picture.box.width() + gap
    laid.rise = max(laid.rise, line - picture.box.top)
    laid.drop = max(laid.drop, picture.box.bottom - line)
  }

  laid
}

pub view Preview() {
  live scale = screen_scale(state.settings.letter_size) * to_pixels(1)

  // The baseline falls between two rows of the screen's pixels.
  live rise = (F64(@strip.rise) * @scale).ceil()
  live height = @rise + (F64(@strip.drop) * @scale).ceil() + 1.0
  live width = (F64(@strip.width) * @scale).ceil()

  <div class="set-preview" role="img" tabindex="0" aria-label="The ticked samples, at actual size">
    if not @strip.pictures.is_empty() {
      <svg width={@width} height={@height}>
        <rect class="set-baseline" y={@rise} width={@width} height="1"/>
        <g transform="translate(0 {@rise}) scale({@scale})">
          for placed in @strip.pictures {
            <g class="set-symbol" transform="translate({placed.shift} {-line})">
              for i, path in placed.picture.paths key i { <path d={path}/> }
            </g>
          }
        </g>
      </svg>
    }
  </div>
}
