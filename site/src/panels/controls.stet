// The buttons that the panels share.
import icons { Icon }
import ../studio

pub view Choice(label: Str, is_chosen: Bool, ...button) {
  <button type="button" aria-pressed={is_chosen} ...>{label}</button>
}

pub view IconButton(label: Str, children: view(), ...button) {
  <button type="button" class="ghost icon" aria-label={label} data-tip={label} ...>
    children()
  </button>
}

pub view UndoButtons() {
  <IconButton label="Undo" disabled={not studio.can_undo} on.click={studio.go_back()}>
    <Icon name={icons.undo_2}/>
  </IconButton>
  <IconButton label="Redo" disabled={not studio.can_redo} on.click={studio.go_forward()}>
    <Icon name={icons.redo_2}/>
  </IconButton>
}
