// The ruled sheet, and the ink on it.
import ../geometry/grid { steps_per_pixel }
import ../ink/ink { Ink }
import ../outline/svg
import ../pen/stroke { baseline, letter_height, sheet_height, sheet_width }
import ../samples/tracing { Tracing }

// Outlines are in steps of the grid, and this transform brings them to the sheet's pixels.
pub const from_grid: Text = "scale({1.0 / F64(steps_per_pixel)})"

const rules = [baseline - 320, baseline - letter_height, baseline + 180]

pub view Paper() {
  <rect class="sheet" width={sheet_width} height={sheet_height}/>
  <rect
    class="letter-band"
    y={baseline - letter_height}
    width={sheet_width}
    height={letter_height}
  />
  for y in rules { <path class="rule" d="M0,{y}H{sheet_width}"/> }
  <path class="rule baseline" d="M0,{baseline}H{sheet_width}"/>
  <text class="rule-label" x="12" y={baseline - letter_height - 7}>"x-height"</text>
  <text class="rule-label" x="12" y={baseline - 7}>"baseline"</text>
}

pub view Inks(tracing: Tracing) {
  for i, ink in tracing.inks key i { <InkPath ink={ink}/> }
}

pub view InkPath(ink: Frozen<Ink>) { <path class="ink" d={svg.path_data(ink.outline)}/> }
