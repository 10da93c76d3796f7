// The row of samples under the sheet.
import browser
import icons { Icon }
import widgets/dialog
import widgets/toasts
import ./cards { Card }
import ./keys
import ./outline/labels
import ./panels/controls { IconButton }
import ./samples/library { Library }
import ./samples/sample { Sample }
import ./stage/pointer
import ./studio

// The shelf as it was when Delete sample was clicked, for as long as the page is asking.
var asked_about: Library? = none

fn add_blank() {
  like = studio.open_sample
  studio.add_sample(Sample {
    name: "sample",
    label: "",
    fit: like.fit,
    letter_size: like.letter_size,
  })

  pointer.choose_tool(:draw)
}

action delete(seen: Library) {
  skip if running

  name = seen.sample().shown_name()
  if not seen.sample().strokes.is_empty() {
    @asked_about = seen
    on_exit(() => @asked_about = none)
    is_sure = await dialog.confirm("Delete “{name}”?", accept: "Delete", is_destructive: true)
    if not is_sure { return }
  }

  if studio.remove_sample(seen) { toasts.show("Deleted “{name}”. Undo brings it back.") }
}

// The question closes if another tab changes or deletes the sample that it names.
task withdraw_question {
  run while @asked_about is some(seen) and not studio.shelf.is_still_on(seen)

  delete.stop()
}

pub view Shelf() {
  <nav class="shelf" aria-label="Samples">
    for i, sample in studio.shelf.samples key i {
      <Card sample={sample} is_open={i == studio.shelf.open} on.open={studio.open(i)}/>
    }
    <button class="plain card-button new" on.click={add_blank()}>
      <Icon name={icons.plus}/>"New sample"
    </button>
  </nav>
}

pub view SampleControls() {
  <div class="sample-controls">
    <SampleField
      aria-label="Sample name"
      placeholder="untitled"
      text={studio.open_sample.name}
      on.write={studio.preview_typing(sample => sample.name = value)}
    />
    <IconButton label="Duplicate sample" on.click={studio.add_sample(studio.open_sample)}>
      <Icon name={icons.copy_plus}/>
    </IconButton>
    <IconButton label="Delete sample" on.click={delete(studio.shelf)}>
      <Icon name={icons.trash_2}/>
    </IconButton>
  </div>
}

pub view LabelField() {
  <label class="sample-label">
    "Label"
    <SampleField
      id="label"
      placeholder="for screen readers"
      autocomplete="off"
      text={studio.open_sample.label}
      on.write={studio.preview_typing(sample => sample.label = labels.writable(value))}
    />
  </label>
}

// The browser keeps one history of a field, whichever samples it has shown. So that's never used.
// It doesn't always ask first, and then the field is put back.
view SampleField(text: Str, on.write: Text, ...input) {
  <input
    maxlength="60"
    value={text}
    on.keydown={keys.press_in_sample_field(event)}
    on.beforeinput={if is_browser_undo(event.handle) { event.prevent_default() }}
    on.input={if not is_browser_undo(event.handle) { on.write(value) }}
    on.change={studio.finish_typing()}
    ...
  />
}

fn is_browser_undo(handle: EventHandle) -> Bool {
  browser.event_of(handle)?.as<InputEvent>()?.input_type is some("historyUndo" | "historyRedo")
}
