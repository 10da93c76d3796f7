// The sheet that the designer works on.
import extra/zoomable/buttons
import ../keys
import ../panels/screen_panel
import ../pen/stroke { baseline, sheet_height, sheet_width }
import ../studio
import ./camera
import ./drawing
import ./grip { Grip }
import ./handles { Handles, line_through }
import ./layers { Layers }
import ./paper { Paper }
import ./pointer
import ./replay
import ./toolbar

const drawing_hint =
  "Write on the sheet, with a stylus if you have one. Then choose Shape to refine it."

table hint(grip: Grip?) -> Str {
  some(:knot(_))     => "Drag this knot to reshape the stroke."
  some(:angle(_))    => "Drag around the knot to turn the nib. Shift snaps to 15°."
  some(:pressure(_)) => "Pull out to press harder, or push in to lighten the touch."
  some(:spine(_))    => "Pull the spine to add a knot. With Shift, the whole stroke moves."
  some(:whole)       => "Click to select this stroke, or drag to move it."
  none               => "Pull the blue spine to reshape a stroke. Click a knot for the nib’s angle and pressure."
}

table cursor(grip: Grip?) -> Literal {
  some(:spine(_)) => "copy"
  some(:whole)    => "move"
  some(_)         => "grab"
  none            => "default"
}

pub view Stage() {
  <div class="stage">
    <svg
      id="sheet"
      viewBox="0 0 {sheet_width} {sheet_height}"
      role="application"
      tabindex="0"
      aria-label="The sheet"
      style.cursor={if drawing.is_chosen { "crosshair" } else { cursor(pointer.target?.grip) }}
      on.keydown={keys.press_on_sheet(event)}
      on.pointerdown={pointer.press(event)}
      on.pointermove={pointer.move(event)}
      on.pointerup={pointer.lift(event)}
      on.pointercancel={pointer.cancel(event)}
      on.wheel={pointer.turn_wheel(event)}
      on.pointerleave={pointer.leave()}
    >
      <g transform={camera.transform}>
        <Paper/>
        if replay.play.running { <replay.Replay/> } else { <Work/> }
      </g>
    </svg>
    <buttons.Buttons
      can_zoom_in={camera.placement.scale < camera.most_zoom}
      can_zoom_out={camera.placement.scale > 1.0}
      on.zoom={camera.zoom_by(value)}
    />
  </div>
  <p class="hint">
    {if drawing.is_chosen { drawing_hint } else { hint(pointer.target?.grip) }}
  </p>
}

view Work() {
  if studio.open_sample.strokes.is_empty() and not drawing.is_under_way {
    <text class="invitation" x={sheet_width / 2} y={baseline - 55}>
      if drawing.is_chosen {
        "Write something here"
      } else {
        "Choose Draw, and write something here"
      }
    </text>
  }
  if screen_panel.marks_hairlines {
    for i, hairline in studio.thin_parts key i {
      <path class="hairline" d="{line_through(hairline.places)}h0"/>
    }
  }
  <Layers tracing={studio.tracing} layer={toolbar.layer}/>
  if drawing.is_chosen {
    <drawing.WetInk/>
  } else if studio.selected_ink is some(ink) {
    <Handles ink={ink} selected_knot={studio.selection?.knot}/>
  }
}
