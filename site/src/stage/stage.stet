// The sheet that the designer works on.
import ../pen/stroke { sheet_height, sheet_width }
import ../studio
import ./paper { Inks, Paper, from_grid }

pub view Stage() {
  <div class="stage">
    <svg id="sheet" viewBox="0 0 {sheet_width} {sheet_height}" role="img" aria-label="The sheet">
      <Paper/>
      <g transform={from_grid}><Inks tracing={studio.tracing}/></g>
    </svg>
  </div>
}
