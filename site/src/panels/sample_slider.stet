// A slider for a setting of the open sample.
import ../edits
import ../studio
import ./setting { Setting }
import ./slider { Slider }

// The sample follows the slider as it moves, and the whole movement is one step to undo.
pub view SampleSlider(setting: Setting, at: Int) {
  <Slider
    setting={setting}
    at={at}
    on.slide={preview(setting, value)}
    on.finish={studio.commit()}
    on.take_back={studio.cancel_drag()}
  />
}

fn preview(setting: Setting, value: Int) {
  match setting {
    :tolerance => studio.preview(sample => sample.fit.tolerance = value)
    :letter_size => studio.preview(sample => sample.letter_size = value)
    :width => edits.preview_nib(nib => nib.width = value)
    :thickness => edits.preview_nib(nib => nib.thickness = value)
    :angle => edits.preview_knot(knot => knot.angle = value)
    :pressure => edits.preview_knot(knot => knot.pressure = value)
  }
}
