// Tells her of anything that's saved and can't be read.
import browser
import json
import storage
import ../samples/library { Library }
import ../samples/unreadable { StandIn, Unreadable }
import ./places { areas, library_key, replaced_key, unreadable_key }

// If this can't be saved, the texts stay where they were found, and are found again.
live texts = storage.slot(unreadable_key, Unreadable {}, area: :unsent, shows_notice: false)
live other_tabs = storage.watch(library_key, on.outside_change: look())

task look_at_first { look() }

// A tab that didn't hear of the damage only finds out by saving over it. It has no `stand_in`.
pub fn look_after_saving(stand_in: StandIn?) {
  has_replaced = Storage.get(:unsent, replaced_key) is not none
  if has_replaced { look() }
  if (has_replaced or stand_in is not none) and not @texts.value.waiting.is_empty() {
    @texts.change(it => it.stand_in = stand_in else :latest)
  }
}

fn look() {
  replaced = stored(replaced_key)
  in_place = stored(library_key).filter(text => json.try_decode<Library>(text) is none)
  if replaced.is_empty() and in_place.is_empty() and @texts.value.dismissed.is_empty() { return }
  @texts.change(it => it.note(replaced + in_place))
  if replaced.is_empty() or @texts.has_failed { return }

  // The slot's copies have been taken over, and would hide the same damage if it came again.
  for area in areas { _ = Storage.set(area, replaced_key, none) }
  @texts.change(it => it.note(in_place))
}

fn stored(key: Str) -> List<Text> { areas.filter_map(area => Storage.get(area, key)) }

fn dismiss(text: Text) {
  @texts.change(it => it.dismiss(text))
  look()
}

pub view Notices(stand_in: StandIn?) {
  for text in @texts.value.waiting {
    <div class="alert warning unreadable" role="alert">
      <p>
        <strong>"Something that was saved here couldn’t be read. "</strong>
        {(stand_in else @texts.value.stand_in).sentence}
      </p>
      <button class="small" on.click={Files.download(File([text], "unreadable-samples.txt"))}>
        "Download the unreadable text"
      </button>
      <button class="small ghost" on.click={dismiss(text)}>"Dismiss"</button>
    </div>
  }
}
