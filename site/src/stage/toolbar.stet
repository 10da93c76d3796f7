// The row of choices above the sheet.
import icons { Icon }
import ../panels/controls { Choice, IconButton }
import ../studio
import ./drawing
import ./layers { Layer }
import ./pointer
import ./replay
import ./sample_controls { SampleControls }
import ./text_fields { LabelField }

pub var layer = Layer.ink

pub view Toolbar() {
  <div class="toolbar">
    <Tools/>
    <SampleControls/>
    <LabelField/>
    <div class="views">
      <ReplayButton/>
      <div class="segmented" role="group" aria-label="View">
        for choice in Layer.all {
          <Choice
            label={choice.label}
            is_chosen={choice == @layer}
            data-tip={choice.tip}
            on.click={@layer = choice}
          />
        }
      </div>
    </div>
  </div>
}

view Tools() {
  <div class="tools">
    <div class="segmented" role="group" aria-label="Tool">
      <button aria-pressed={not drawing.is_chosen} on.click={pointer.choose_tool(:shape)}>
        <Icon name={icons.spline}/>"Shape"
      </button>
      <button aria-pressed={drawing.is_chosen} on.click={pointer.choose_tool(:draw)}>
        <Icon name={icons.pen_line}/>"Draw"
      </button>
    </div>
    if pointer.finger_edits is some(is_on) {
      <label class="finger-switch">
        <input
          type="checkbox"
          role="switch"
          checked={is_on}
          on.change={pointer.let_finger_edit(checked)}
        />
        "Edit with a finger"
      </label>
    }
  </div>
}

view ReplayButton() {
  live is_playing = replay.play.running

  <IconButton
    label={if @is_playing { "Stop the replay" } else { "Replay" }}
    disabled={studio.open_sample.strokes.is_empty()}
    on.click={if @is_playing { replay.play.stop() } else { replay.play() }}
  >
    <Icon name={if @is_playing { icons.square } else { icons.play }}/>
  </IconButton>
}
