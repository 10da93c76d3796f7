// The controls that the panels share.
import icons { Icon }
import ../studio

// The sample follows the slider as it moves, and the whole movement is one step to undo.
pub view Slider(
  label: Str,
  shown: Str,
  at: Int,
  low: Int,
  high: Int,
  step: Int = 1,
  on.slide: Int,
) {
  <label class="slider">
    <span>{label}</span>
    <input
      type="range"
      aria-label={label}
      aria-valuetext={shown}
      min={low}
      max={high}
      step={step}
      value={at}
      on.input={on.slide(value)}
      on.change={studio.commit()}
    />
    <span class="number" aria-hidden="true">{shown}</span>
  </label>
}

pub view Choice(label: Str, is_chosen: Bool, ...button) {
  <button type="button" aria-pressed={is_chosen} ...>{label}</button>
}

pub view IconButton(label: Str, children: view(), ...button) {
  <button type="button" class="ghost icon" aria-label={label} data-tip={label} ...>
    children()
  </button>
}

pub view UndoButtons() {
  <IconButton label="Undo" disabled={not studio.can_undo} on.click={studio.go_back()}>
    <Icon name={icons.undo_2}/>
  </IconButton>
  <IconButton label="Redo" disabled={not studio.can_redo} on.click={studio.go_forward()}>
    <Icon name={icons.redo_2}/>
  </IconButton>
}
