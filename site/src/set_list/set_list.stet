// The dialog that Export set opens.
import icons { Icon }
import widgets/dialog
import ../keys
import ../panels/controls { IconButton, UndoButtons }
import ../samples/export { Export }
import ../set/listing { Obstacle }
import ../studio
import ./jobs { Kind }
import ./preview { Preview }
import ./rows { Rows }
import ./settings_fields { SettingsFields }
import ./state

fn in_bytes(count: Int) -> Text { count.with_noun("byte", "bytes") }

fn reason(obstacle: Obstacle) -> Text {
  match obstacle {
    :nothing_ticked => "Nothing is ticked."
    :measuring(done, count) => "The figures are still coming: {done} of {count}."
    :over(excess) => "The file is {in_bytes(excess)} over budget."
    :shared_name => "Ticked samples share a name."
  }
}

fn close() {
  jobs.leave()
  state.close()
}

fn open_sample(at: Size) {
  close()
  studio.open(at)
}

pub view SetList() {
  <dialog.Dialog
    aria-label="The set"
    class="set-list"
    on.close={close()}
    on.keydown={keys.press(event)}
  >
    <header>
      <h2>"Export set"</h2>
      <UndoButtons/>
      <IconButton label="Close" autofocus on.click={close()}>
        <Icon name={icons.x}/>
      </IconButton>
    </header>
    <Preview/>
    <Rows on.open={open_sample(value)}/>
    <SettingsFields/>
    <Jobs/>
    <Download/>
  </dialog.Dialog>
}

view Jobs() {
  <div class="set-jobs">
    for kind in Kind.all {
      <button disabled={not jobs.can_start(kind)} on.click={jobs.start(kind)}>{kind.label}</button>
    }
    <div class="set-status">
      if jobs.is_running {
        <label>
          "{jobs.progress.stage}: {jobs.progress.done} of {jobs.progress.count}"
          <progress value={jobs.progress.done} max={jobs.progress.count}></progress>
        </label>
        <button on.click={jobs.cancel()}>"Cancel"</button>
      }
      <p id="set-report" role="status">{jobs.sentence}</p>
    </div>
  </div>
}

view Download() {
  live obstacles = state.listing.obstacles()

  <div class="set-download">
    <p id="set-total">
      if state.listing.total() is some(total) {
        "{total.point_count.with_noun("point", "points")}, {in_bytes(total.byte_count)}"
      } else {
        "No file yet"
      }
    </p>
    <button
      class="primary"
      aria-describedby="set-obstacles"
      disabled={not @obstacles.is_empty()}
      on.click={state.download()}
    >
      <Icon name={icons.download}/>"Download set"
    </button>
    <p id="set-obstacles">{@obstacles.map(reason).join(" ")}</p>
  </div>
}
