// The keyboard's shortcuts, and the dialog that lists them.
import widgets/dialog
import widgets/shortcuts { Command }
import ./edits
import ./geometry/vector { Vector }
import ./set_list/state as set_state
import ./stage/camera
import ./stage/drawing
import ./stage/pointer
import ./studio

table Act       | label: Str                                | keys: shortcuts.Keys {
  shape         | "Shape strokes"                           | "s"
  draw          | "Draw strokes"                            | "d"
  insert_stroke | "Insert a short stroke"                   | "i"
  whole_stroke  | "Select the whole stroke"                 | "w"
  next_knot     | "Next knot"                               | "n"
  previous_knot | "Previous knot"                           | "p"
  add_knot      | "Add a knot"                              | "a"
  corner        | "Make the knot a corner, or smooth again" | "c"
  delete        | "Delete the knot or the stroke"           | "backspace"
  escape        | "Drop a drag, or select nothing"          | "escape"
  undo          | "Undo"                                    | "mod+z"
  redo          | "Redo"                                    | "mod+shift+z"
  help          | "Show this help"                          | "?"
}

const listed: List<Command<Act>> =
  Act.all.map(act => Command { id: act, label: act.label, keys: act.keys })

const unlisted: List<Command<Act>> = [
  Command { id: Act.delete, label: "Delete", keys: "delete" },
  Command { id: Act.redo, label: "Redo", keys: "mod+y" },
]

const undo_and_redo: List<Command<Act>> = (listed + unlisted).filter(it => it.id is :undo | :redo)

var listener = shortcuts.Listener()
pub var shows_help = false

pub fn show_help() { @shows_help = true }

pub fn press(event: KeyEvent) {
  commands = if set_state.is_open { undo_and_redo } else { listed + unlisted }
  if @listener.press(event, commands) is some(act) { run(act) }
}

// The listener would leave these keys to a text field.
pub fn press_in_sample_field(event: KeyEvent) {
  key = KeyEvent { ..event, in_text_field: false }
  if @listener.press(key, undo_and_redo) is some(act) { run(act) }
}

fn run(act: Act) {
  // The knots are hidden while drawing, so their keys would change things unseen.
  if drawing.is_chosen
      and act is :whole_stroke | :next_knot | :previous_knot | :add_knot | :corner | :delete {
    return
  }

  match act {
    :shape => pointer.choose_tool(:shape)
    :draw => pointer.choose_tool(:draw)
    :insert_stroke => insert_stroke()
    :whole_stroke => edits.select_whole_stroke()
    :next_knot => edits.select_neighbor(1)
    :previous_knot => edits.select_neighbor(-1)
    :add_knot => edits.add_knot()
    :corner => edits.toggle_corner()
    :delete => edits.delete_selected()
    :escape => if pointer.is_busy { pointer.abandon() } else { studio.select(none) }
    :undo => studio.go_back()
    :redo => studio.go_forward()
    :help => show_help()
  }
}

// This stands in for drawing, and leaves the stroke ready for the arrow keys.
fn insert_stroke() {
  pointer.choose_tool(:draw)
  drawing.add_upright()
  pointer.choose_tool(:shape)
  Window.focus("sheet")
}

// Sliders need the arrow keys too, so only the sheet listens for these.
pub fn press_on_sheet(event: KeyEvent) {
  if event.ctrl or event.meta or event.alt { return }

  direction = match event.key {
    "ArrowLeft" => Vector { x: -1.0 }
    "ArrowRight" => Vector { x: 1.0 }
    "ArrowUp" => Vector { y: -1.0 }
    "ArrowDown" => Vector { y: 1.0 }
    else => return
  }

  if studio.selection is not none and not drawing.is_chosen {
    event.prevent_default()
    edits.nudge(direction * (if event.shift { 10.0 } else { 1.0 }), event.repeat)
  } else if camera.placement.scale > 1.0 {
    event.prevent_default()
    camera.look_toward(direction)
  }
}

pub view Help() {
  <dialog.Dialog aria-label="Help" class="help" on.close={@shows_help = false}>
    <h2>"Shaping a stroke"</h2>
    <p>
      "A stroke is a nib that travels along a spine. Drag a knot to move it, or pull the spine to add one. "
      "At the selected knot, the round handle turns the nib and the square one sets the pressure."
    </p>
    <p>
      "While the sheet has the focus, the arrow keys nudge what’s selected, or by ten pixels with Shift. "
      "With nothing selected, they pan a sheet that’s zoomed in."
    </p>
    <shortcuts.Sheet commands={listed}/>
    <footer><button on.click={@shows_help = false}>"Close"</button></footer>
  </dialog.Dialog>
}
