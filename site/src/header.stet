// The page's title, with Undo and the ways to export.
import browser
import icons { Icon }
import widgets/toasts
import ./keys
import ./panels/controls { IconButton, UndoButtons }
import ./samples/export { Export }
import ./set_list/state as set_state
import ./studio

live is_blank = studio.open_sample.strokes.is_empty()

fn download() {
  Files.download(File([studio.export.file], studio.open_sample.file_name(), type: "image/svg+xml"))
}

action copy_file() {
  skip if running

  points = studio.export.point_count.with_noun("point", "points")
  if await Clipboard.write(studio.export.file) {
    toasts.show("Copied an outline of {points}.", kind: :success)
  } else {
    toasts.show("This browser wouldn't copy it. Try Export instead.", kind: :error)
  }
}

pub view Header() {
  <header class="top">
    <h1>
      <Icon name={icons.pen_tool}/>"Broad Nib" <span class="wide-only">" Stroke Studio"</span>
    </h1>
    <UndoButtons/>
    <IconButton label="Help" on.click={keys.show_help()}>
      <Icon name={icons.circle_question_mark}/>
    </IconButton>
    <button class="ghost" aria-label="Copy SVG" disabled={@is_blank} on.click={copy_file()}>
      <Icon name={icons.clipboard_copy}/><span class="wide-only">"Copy SVG"</span>
    </button>
    <button class="ghost" aria-label="Export set" on.click={set_state.open()}>
      <Icon name={icons.list_checks}/><span class="wide-only">"Export set"</span>
    </button>
    <button class="primary" aria-label="Export SVG" disabled={@is_blank} on.click={download()}>
      <Icon name={icons.download}/><span class="wide-only">"Export SVG"</span>
    </button>
  </header>
}
