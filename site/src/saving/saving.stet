// Keeps the samples in the browser, and merges them with what other tabs have saved.
import storage
import ../samples/library { Library }
import ../samples/unreadable { StandIn }
import ./notices
import ./places { library_key }

pub helper library_slot(on.outside_change) {
  // Until `:unsent` has anything, what an earlier release left in `:local` is carried over.
  live carried_over = storage.slot(library_key, Library(), on.outside_change: on.outside_change())

  live slot = storage.slot(
    library_key,
    @carried_over.value,
    area: :unsent,
    on.outside_change: on.outside_change(),
  )

  pub live library = @slot.value

  // Where the samples came from, if it wasn't from what's saved now. The slot keeps its last value
  // if its text is damaged while the page is open.
  pub live stand_in: StandIn? = if @slot.found is not none {
    if @slot.is_unreadable { :latest } else { none }
  } else {
    if @carried_over.found is none { :starters } else { :earlier }
  }

  // A tab that has been frozen doesn't hear what other tabs save, and only finds that out here. So
  // this may call `on.outside_change` first, and then leave a `library` that has both tabs' work.
  pub fn save(ours: Library) {
    (known, default) = (@library.samples, @carried_over.value)
    stood_in = @stand_in
    @slot.change(newest => {
      // The default stands in for storage that's wiped or damaged, and isn't another tab's work.
      theirs = if newest == default { known } else { newest.samples }
      newest = ours.merged(known, theirs)
    })

    notices.look_after_saving(stood_in)
  }

  // What `ours` becomes after an outside change, unless that left the samples as they were.
  pub fn followed(ours: Library) -> Library? {
    if @library.samples == ours.samples { none } else { ours.following(@library.samples) }
  }
}
