// Where in the browser's storage each thing is kept.
import page { StorageArea }

pub const library_key = "library"

// The library's slot copies an unreadable text to this key when it saves over it.
pub const replaced_key = "library.unread"

// The unreadable texts that she has been told of.
pub const unreadable_key = "unreadable"

// The set's x-height and budget.
pub const settings_key = "set"

// Only `:unsent` outlasts a crash. An earlier release saved in `:local`.
pub const areas = [StorageArea.local, :unsent]
