// The toolbar's controls for the open sample: its name, Duplicate and Delete.
import icons { Icon }
import widgets/dialog
import widgets/toasts
import ../panels/controls { IconButton }
import ../samples/library { Library }
import ../studio
import ./text_fields { NameField }

// The shelf as it was when Delete sample was clicked, for as long as the page is asking.
var asked_about: Library? = none

action delete(seen: Library) {
  skip if running

  name = seen.sample().shown_name()
  if not seen.sample().strokes.is_empty() {
    @asked_about = seen
    on_exit(() => @asked_about = none)
    is_sure = await dialog.confirm("Delete “{name}”?", accept: "Delete", is_destructive: true)
    if not is_sure { return }
  }

  if studio.remove_sample(seen) { toasts.show("Deleted “{name}”. Undo brings it back.") }
}

// The question closes if another tab changes or deletes the sample that it names.
task withdraw_question {
  run while @asked_about is some(seen) and not studio.shelf.is_still_on(seen)

  delete.stop()
}

pub view SampleControls() {
  <div class="sample-controls">
    <NameField/>
    <IconButton label="Duplicate sample" on.click={studio.add_sample(studio.open_sample)}>
      <Icon name={icons.copy_plus}/>
    </IconButton>
    <IconButton label="Delete sample" on.click={delete(studio.shelf)}>
      <Icon name={icons.trash_2}/>
    </IconButton>
  </div>
}
