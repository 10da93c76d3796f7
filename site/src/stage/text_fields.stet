// The open sample's name and Label fields.
import browser
import ../keys
import ../outline/labels
import ../studio

pub view NameField() {
  <SampleField
    aria-label="Sample name"
    placeholder="untitled"
    text={studio.open_sample.name}
    on.write={studio.preview_typing(sample => sample.name = value)}
  />
}

pub view LabelField() {
  <label class="sample-label">
    "Label"
    <SampleField
      id="label"
      placeholder="for screen readers"
      autocomplete="off"
      text={studio.open_sample.label}
      on.write={studio.preview_typing(sample => sample.label = labels.writable(value))}
    />
  </label>
}

// The browser keeps one history of a field, whichever samples it has shown. So that's never used.
// It doesn't always ask first, and then the field is put back.
view SampleField(text: Str, on.write: Text, ...input) {
  <input
    maxlength="60"
    value={text}
    on.keydown={keys.press_in_sample_field(event)}
    on.beforeinput={if is_browser_undo(event.handle) { event.prevent_default() }}
    on.input={if not is_browser_undo(event.handle) { on.write(value) }}
    on.change={studio.finish_typing()}
    ...
  />
}

fn is_browser_undo(handle: EventHandle) -> Bool {
  browser.event_of(handle)?.as<InputEvent>()?.input_type is some("historyUndo" | "historyRedo")
}
