// The selected stroke's nib, and how it's held at the selected knot.
import icons { Icon }
import ../edits
import ../pen/sketch { Pen }
import ../pen/stroke {
  Knot, Nib, Shape, angle_limits, pressure_limits, thickness_limits, width_limits,
}
import ../stage/drawing
import ../studio
import ./controls { Choice, IconButton, Slider }

pub view NibPanel() {
  if drawing.is_chosen { <PenPanel/> } else { <StrokePanel/> }
}

view PenPanel() {
  live pen = drawing.pen

  <section aria-label="Pen">
    <NibFields nib={@pen.nib} on.adjust={drawing.set_pen(Pen { ..@pen, nib: value })}></NibFields>
    <Slider
      label="Angle"
      shown="{@pen.angle}°"
      at={@pen.angle}
      limits={angle_limits}
      on.slide={drawing.set_pen(Pen { ..@pen, angle: value })}
    />
    <small>"This nib is for the strokes that you draw next."</small>
  </section>
}

view StrokePanel() {
  <section aria-label="Nib">
    if edits.selected_stroke is some(stroke) {
      <NibFields nib={stroke.nib} on.adjust={edits.preview_nib(nib => nib = value)}>
        <IconButton label="Delete stroke" on.click={edits.delete_stroke()}>
          <Icon name={icons.trash_2}/>
        </IconButton>
      </NibFields>
    } else {
      <h2>"Nib"</h2>
      <small>"Click a stroke to change its nib."</small>
    }
  </section>
  if edits.selected_stroke is some(stroke) { <KnotPanel count={stroke.knots.size}/> }
}

view NibFields(nib: Nib, children: view(), on.adjust: Nib) {
  <header>
    <h2>"Nib"</h2>
    <div class="segmented" role="group" aria-label="Nib shape">
      for shape in Shape.all {
        <Choice
          label={shape.label}
          is_chosen={shape == nib.shape}
          on.click={
            on.adjust(Nib { ..nib, shape })
            studio.commit()
          }
        />
      }
    </div>
    children()
  </header>
  <Slider
    label="Width"
    shown="{nib.width} px"
    at={nib.width}
    limits={width_limits}
    on.slide={on.adjust(Nib { ..nib, width: value })}
  />
  <Slider
    label="Thickness"
    shown="{nib.thickness} px"
    at={nib.thickness}
    limits={thickness_limits}
    on.slide={on.adjust(Nib { ..nib, thickness: value })}
  />
}

view KnotPanel(count: Int) {
  <section aria-label="Knot">
    <header>
      <h2>
        if studio.selection?.knot is some(at) { "Knot {at + 1} of {count}" } else { "Knots" }
      </h2>
      <IconButton label="Previous knot" on.click={edits.select_neighbor(-1)}>
        <Icon name={icons.chevron_left}/>
      </IconButton>
      <IconButton label="Next knot" on.click={edits.select_neighbor(1)}>
        <Icon name={icons.chevron_right}/>
      </IconButton>
      if edits.selected_knot is not none {
        <IconButton label="Add a knot" disabled={count == 1} on.click={edits.add_knot()}>
          <Icon name={icons.plus}/>
        </IconButton>
        <IconButton label="Delete knot" on.click={edits.delete_selected()}>
          <Icon name={icons.trash_2}/>
        </IconButton>
      }
    </header>
    if edits.selected_knot is some(knot) {
      <KnotFields knot={knot}/>
    } else {
      <small>"Click a knot to set the nib’s angle and pressure there."</small>
    }
  </section>
}

view KnotFields(knot: Knot) {
  <Slider
    label="Angle"
    shown="{knot.angle}°"
    at={knot.angle}
    limits={angle_limits}
    on.slide={edits.preview_knot(it => it.angle = value)}
  />
  <Slider
    label="Pressure"
    shown="{knot.pressure}%"
    at={knot.pressure}
    limits={pressure_limits}
    on.slide={edits.preview_knot(it => it.pressure = value)}
  />
  <div class="spread">
    <label>
      <input type="checkbox" checked={knot.is_corner} on.change={edits.toggle_corner()}/>"Corner"
    </label>
    <button class="link" on.click={edits.spread_angle()}>"Use this angle throughout"</button>
  </div>
}
