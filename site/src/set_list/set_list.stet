// The dialog that Export set opens.
import icons { Icon }
import widgets/dialog
import ../keys
import ../panels/controls { IconButton, UndoButtons }
import ../set/listing { Obstacle }
import ../studio
import ./preview { Preview }
import ./rows { Rows }
import ./settings_fields { SettingsFields }
import ./state

fn in_bytes(count: Int) -> Text { count.with_noun("byte", "bytes") }

fn reason(obstacle: Obstacle) -> Text {
  match obstacle {
    :nothing_ticked => "Nothing is ticked."
    :measuring(done, count) => "The figures are still coming: {done} of {count}."
    :over(excess) => "The file is {in_bytes(excess)} over budget."
    :shared_name => "Ticked samples share a name. Rename or untick the marked ones."
  }
}

fn open_sample(at: Size) {
  state.close()
  studio.open(at)
}

pub view SetList() {
  <dialog.Dialog
    aria-label="The set"
    class="set-list"
    on.close={state.close()}
    on.keydown={keys.press(event)}
  >
    <header>
      <h2>"Export set"</h2>
      <UndoButtons/>
      <IconButton label="Close" autofocus on.click={state.close()}>
        <Icon name={icons.x}/>
      </IconButton>
    </header>
    <Preview/>
    <Rows on.open={open_sample(value)}/>
    <SettingsFields/>
    <Download/>
  </dialog.Dialog>
}

view Download() {
  live obstacles = state.listing.obstacles()

  <div class="set-download">
    <div>
      <p id="set-total">
        if state.listing.total() is some(total) {
          "{total.point_count.with_noun("point", "points")}, {in_bytes(total.byte_count)}"
        } else {
          "No file yet"
        }
      </p>
      <p id="set-obstacles">{@obstacles.map(reason).join(" ")}</p>
    </div>
    <button
      class="primary"
      aria-describedby="set-obstacles"
      disabled={not @obstacles.is_empty()}
      on.click={state.download()}
    >
      <Icon name={icons.download}/>"Download set"
    </button>
  </div>
}
