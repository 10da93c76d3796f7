// The sheet that the designer works on.
import ../keys
import ../pen/stroke { sheet_height, sheet_width }
import ../studio
import ./grip { Grip }
import ./handles { Handles }
import ./paper { Inks, Paper, from_grid }
import ./pointer

table hint(grip: Grip?) -> Str {
  some(:knot(_))     => "Drag this knot to reshape the stroke."
  some(:angle(_))    => "Drag around the knot to turn the nib. Shift snaps to 15°."
  some(:pressure(_)) => "Pull out to press harder, or push in to lighten the touch."
  some(:spine(_))    => "Pull the spine to add a knot. With Shift, the whole stroke moves."
  some(:whole)       => "Click to select this stroke, or drag to move it."
  none               => "Pull the blue spine to reshape a stroke. Click a knot for the nib’s angle and pressure."
}

table cursor(grip: Grip?) -> Literal {
  some(:spine(_)) => "copy"
  some(:whole)    => "move"
  some(_)         => "grab"
  none            => "default"
}

pub view Stage() {
  <div class="stage">
    <svg
      id="sheet"
      viewBox="0 0 {sheet_width} {sheet_height}"
      role="application"
      tabindex="0"
      aria-label="The sheet"
      style.cursor={cursor(pointer.target?.grip)}
      on.keydown={keys.press_on_sheet(event)}
      on.pointerdown={pointer.press(event)}
      on.pointermove={pointer.move(event)}
      on.pointerup={pointer.lift(event)}
      on.pointercancel={pointer.abandon()}
      on.pointerleave={pointer.leave()}
    >
      <Paper/>
      <g transform={from_grid}><Inks tracing={studio.tracing}/></g>
      if studio.selected_ink is some(ink) {
        <Handles ink={ink} selected_knot={studio.selection?.knot}/>
      }
    </svg>
  </div>
  <p class="hint">{hint(pointer.target?.grip)}</p>
}
