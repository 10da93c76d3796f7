// The set's settings, and its figures, which are measured only while its list is open.
import browser
import storage
import widgets/toasts
import ../background { in_background, workers_at_once }
import ../ink/hairlines { LetterSize }
import ../samples/measures { Measured, Measures, Request }
import ../saving/places { settings_key }
import ../set/listing { Listing }
import ../set/settings { Budget, Settings }
import ../studio

live saved = storage.slot(settings_key, Settings {}, area: :unsent)
pub var measures = Measures()

pub var is_open = false
pub live settings = @saved.value
pub live are_settings_unreadable = @saved.is_unreadable
pub live listing = Listing(studio.shelf.samples, @settings, @measures)

pub fn open() {
  studio.commit()
  @is_open = true
}

pub fn close() { @is_open = false }

pub fn set_letter_size(size: LetterSize) { @saved.change(it => it.letter_size = size) }
pub fn set_budget(budget: Budget?) { @saved.change(it => it.budget = budget) }

// Finds out what another tab has done unheard.
pub fn catch_up() {
  studio.catch_up()
  @saved.read_again()
}

pub fn measure(requests: [Request]) -> List<Measured> {
  await all_of(requests, request => await in_background(() => Measured(request)))
}

// Fit has already measured the samples that it leaves.
pub fn keep(found: Measures) { @measures = found }

task measure_rows {
  run while @is_open

  loop {
    await until @listing.rows.any(row => row.figures is none)
    missing = @measures.missing(studio.shelf.samples, @settings.letter_size)
    found = await measure(missing[..min(workers_at_once, missing.size)])
    @measures.keep_only(studio.shelf.samples, @settings.letter_size)
    for measured in found { @measures.add(measured) }
  }
}

pub fn download() {
  shown = @listing
  catch_up()
  if @listing != shown {
    return toasts.show("Another tab has changed the set, so it wasn’t downloaded.", kind: :warning)
  }

  file = shown.file() else return
  Files.download(File([file], "pen-set.svg", type: "image/svg+xml"))
}
