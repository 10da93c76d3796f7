// Storage that is wiped, full, or left by an earlier release.
import json
import test_tabs { open_tab }
import ../helpers { bar, open_with, saved_library, text_of }
import ../samples/sample { Sample }

with test_tabs

test "a save puts her samples back if the storage was wiped or damaged unheard" {
  tab = open_with([bar()])
  tab.click("Duplicate sample")
  text = each(none, some("junk"))
  tab.store(:unsent, "library", text, is_heard: false)
  if each(false, true) { tab.store(:local, "library", text, is_heard: false) }
  tab.click("Duplicate sample")
  expect text_of(tab, ".card-title") == "test|test 2|test 2 2"
  expect saved_library(tab).samples.size == 3
}

test "work that can't be saved stays on the page, and is saved once there's room" {
  tab = open_with([bar()])
  tab.set_storage_full(true)
  tab.click("Duplicate sample")
  tab.type("Width", "60")
  tab.type("Width", "80")
  expect text_of(tab, ".card-title") == "test|test 2" and saved_library(tab).samples.size == 1
  expect tab.is_visible("Your changes couldn't be saved on this device.")
  tab.set_storage_full(false)
  tab.click("Lines")
  expect saved_library(tab).samples.map(sample => Int(sample.strokes[0].nib.width)) == [40, 80]
  expect tab.is_enabled("Undo")
}

test "work is kept where it outlasts a crash, and what was saved in :local is carried over" {
  tab = open_tab("/")
  earlier = Library { samples: [Sample { name: "earlier", strokes: [bar()] }], open: 0 }
  tab.store(:local, "library", json.encode(earlier))
  tab.reload()
  tab.click("Duplicate sample")
  expect json.try_decode<Library>(tab.stored(:unsent, "library") else "")?.samples.size == 2
  tab.reload()
  expect text_of(tab, ".card-title") == "earlier|earlier 2"
}
