// The selected stroke's nib, and how it's held at the selected knot.
import icons { Icon }
import ../edits
import ../pen/sketch { Pen }
import ../pen/stroke { Knot, Nib, Shape }
import ../stage/drawing
import ../studio
import ./controls { Choice, IconButton }
import ./sample_slider { SampleSlider }
import ./setting { Setting }
import ./slider { Slider }

pub view NibPanel() {
  if drawing.is_chosen { <PenPanel/> } else { <StrokePanel/> }
}

// The pen is no part of a sample, so setting it is no step. But like any other work, that ends
// whatever else was under way, such as a spell of typing or a replay.
view PenPanel() {
  live nib = drawing.pen.nib

  fn set_nib(chosen: Nib) { drawing.set_pen(Pen { ..drawing.pen, nib: chosen }) }

  <section aria-label="Pen">
    <NibHeader
      chosen={@nib.shape}
      on.choose={
        set_nib(Nib { ..@nib, shape: value })
        studio.commit()
      }
    ></NibHeader>
    <PenSlider setting={:width} at={@nib.width} on.set={set_nib(Nib { ..@nib, width: value })}/>
    <PenSlider
      setting={:thickness}
      at={@nib.thickness}
      on.set={set_nib(Nib { ..@nib, thickness: value })}
    />
    <PenSlider
      setting={:angle}
      at={drawing.pen.angle}
      on.set={drawing.set_pen(Pen { ..drawing.pen, angle: value })}
    />
    <small>"This nib is for the strokes that you draw next."</small>
  </section>
}

// With no step to cancel, the pen is restored by setting it back.
view PenSlider(setting: Setting, at: Int, on.set: Int) {
  <Slider
    setting={setting}
    at={at}
    on.slide={on.set(value)}
    on.finish={studio.commit()}
    on.take_back={
      on.set(value)
      studio.cancel_drag()
    }
  />
}

view StrokePanel() {
  <section aria-label="Nib">
    if edits.selected_stroke is some(stroke) {
      <NibHeader chosen={stroke.nib.shape} on.choose={edits.choose_shape(value)}>
        <IconButton label="Delete stroke" on.click={edits.delete_stroke()}>
          <Icon name={icons.trash_2}/>
        </IconButton>
      </NibHeader>
      <SampleSlider setting={:width} at={stroke.nib.width}/>
      <SampleSlider setting={:thickness} at={stroke.nib.thickness}/>
    } else {
      <h2>"Nib"</h2>
      <small>"Click a stroke to change its nib."</small>
    }
  </section>
  if edits.selected_stroke is some(stroke) { <KnotPanel count={stroke.knots.size}/> }
}

view NibHeader(chosen: Shape, children: view(), on.choose: Shape) {
  <header>
    <h2>"Nib"</h2>
    <div class="segmented" role="group" aria-label="Nib shape">
      for shape in Shape.all {
        <Choice label={shape.label} is_chosen={shape == chosen} on.click={on.choose(shape)}/>
      }
    </div>
    children()
  </header>
}

view KnotPanel(count: Int) {
  <section aria-label="Knot">
    <header>
      <h2>
        if studio.selection?.knot is some(at) { "Knot {at + 1} of {count}" } else { "Knots" }
      </h2>
      <IconButton label="Previous knot" on.click={edits.select_neighbor(-1)}>
        <Icon name={icons.chevron_left}/>
      </IconButton>
      <IconButton label="Next knot" on.click={edits.select_neighbor(1)}>
        <Icon name={icons.chevron_right}/>
      </IconButton>
      if edits.selected_knot is not none {
        <IconButton label="Add a knot" disabled={count == 1} on.click={edits.add_knot()}>
          <Icon name={icons.plus}/>
        </IconButton>
        <IconButton label="Delete knot" on.click={edits.delete_selected()}>
          <Icon name={icons.trash_2}/>
        </IconButton>
      }
    </header>
    if edits.selected_knot is some(knot) {
      <KnotFields knot={knot}/>
    } else {
      <small>"Click a knot to set the nib’s angle and pressure there."</small>
    }
  </section>
}

view KnotFields(knot: Knot) {
  <SampleSlider setting={:angle} at={knot.angle}/>
  <SampleSlider setting={:pressure} at={knot.pressure}/>
  <div class="spread">
    <label>
      <input type="checkbox" checked={knot.is_corner} on.change={edits.toggle_corner()}/>"Corner"
    </label>
    <button class="link" on.click={edits.spread_angle()}>"Use this angle throughout"</button>
  </div>
}
