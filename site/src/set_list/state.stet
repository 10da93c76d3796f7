// The set's settings, and its figures, which are measured only while its list is open.
import browser
import storage
import ../background { in_background }
import ../set/listing { Listing }
import ../set/measures { Measured, Measures }
import ../set/settings { Settings }
import ../studio

// With four cores, this leaves one for the page.
const workers_at_once = 3

live saved = storage.slot("set", Settings {}, area: :unsent)
var measures = Measures()

pub var is_open = false
pub live settings = @saved.value
pub live listing = Listing(studio.shelf.samples, @settings, @measures)

pub fn open() {
  studio.commit()
  @is_open = true
}

pub fn close() { @is_open = false }

task measure_rows {
  run while @is_open

  loop {
    await until @listing.rows.any(row => row.figures is none)
    (shelf, size) = (studio.shelf.samples, @settings.letter_size)
    missing = @measures.missing(shelf, size)
    found = await all_of(
      missing[..min(workers_at_once, missing.size)],
      drawing => await in_background(() => Measured(drawing)),
    )

    @measures.keep_only(shelf, size)
    for measured in found { @measures.add(measured) }
  }
}

pub fn download() {
  file = @listing.file() else return
  Files.download(File([file], "pen-set.svg", type: "image/svg+xml"))
}
