// Duplicate sample and Delete sample.
import test_tabs { css, open_tab, wait }
import ../helpers {
  bar, delete_sample, open_with, press_keys, save_elsewhere, saved_library, text_of,
}
import ../samples/sample { Sample }

with test_tabs

test "a duplicate can be changed without changing the original" {
  tab = open_with([bar()])
  tab.click("Duplicate sample")
  tab.type("Width", "80")
  expect saved_library(tab).samples.map(sample => Int(sample.strokes[0].nib.width)) == [40, 80]
}

test "deleting a sample opens the one that takes its place, or else the one before" {
  tab = open_tab("/")
  tab.click("Open ink")
  delete_sample(tab)
  expect tab.value("Sample name") == "flourish"
  delete_sample(tab)
  expect tab.value("Sample name") == "hello" and text_of(tab, ".card-title") == "ampersand|hello"
}

test "deleting the last sample leaves a blank one, and Undo brings it back" {
  tab = open_with([bar()])
  delete_sample(tab)
  expect text_of(tab, ".card-title") == "sample" and text_of(tab, "#point-count") == "0"
  tab.click("Undo")
  expect text_of(tab, ".card-title") == "test" and text_of(tab, "#point-count") == "4"
}

test "one slip onto Delete sample loses nothing" {
  tab = open_with([bar()])
  tab.click("Delete sample")
  tab.reload()
  expect text_of(tab, ".card-title") == "test" and text_of(tab, "#point-count") == "4"
}

test "Delete sample asks by name, and only a yes does anything" {
  tab = open_tab("/")
  tab.click("Open hello")
  saved = saved_library(tab)
  for way in ["escape", "enter", "Cancel"] {
    tab.click("Delete sample")
    expect tab.has_text(css("dialog"), "Delete “hello”?") and tab.is_focused("Cancel")
    if way == "Cancel" { tab.click(way) } else { tab.press(way) }
    expect tab.count(css("dialog")) == 0 and saved_library(tab) == saved
    expect tab.is_disabled("Undo") and tab.is_visible("Knot 2 of 6")
  }

  tab.click("Delete sample")
  tab.click("Delete")
  expect text_of(tab, ".card-title") == "ampersand|ink|flourish"
  tab.click("Undo")
  expect saved_library(tab) == saved
}

test "the page's keys do nothing while it's asking, wherever the focus is" {
  tab = open_with([bar()])
  tab.click("Lines")
  saved = saved_library(tab)
  tab.click("Delete sample")
  if each(false, true) { tab.click(css("dialog h2")) }
  press_keys(tab, "backspace delete ctrl+z right a c n w i d ?")
  expect tab.count(css("dialog")) == 1
  tab.press("escape")
  expect saved_library(tab) == saved and tab.is_visible("Knot 1 of 2")
}

test "a blank sample goes without asking, and Undo brings it back" {
  tab = open_with([bar()])
  tab.click("New sample")
  tab.click("Delete sample")
  expect tab.count(css("dialog")) == 0 and text_of(tab, ".card-title") == "test"
  tab.click("Undo")
  expect text_of(tab, ".card-title") == "test|sample"
}

test "the question closes if another tab deletes or changes its sample" {
  (first, second) = (open_tab("/"), open_tab("/"))
  for tab in [first, second] { tab.click("Open hello") }
  first.click("Delete sample")
  deletes = each(false, true)
  if deletes { delete_sample(second) } else { second.click("Lines") }
  wait(100ms)
  expect first.count(css("dialog")) == 0
  left = if deletes { "ampersand|ink|flourish" } else { "ampersand|hello|ink|flourish" }
  for tab in [first, second] { expect text_of(tab, ".card-title") == left }
}

test "only the sample that was named may go, whatever another tab does, heard or unheard" {
  set_time_limit(120s)
  tab = open_with([bar()])
  (named, other) = (Sample { name: "named", strokes: [bar()] }, Sample { name: "other" })
  changed = Sample { ..named, letter_size: 20 }

  // What the other tab saves, and what's left after a yes. The last sample is an exact copy.
  rows: List<(List<Sample>, List<Sample>)> = [
    ([named, named], [named]),
    ([other, other, named, named], [other, other, named]),
    ([other, changed, named], [other, changed, named]),
    ([other, named], [other, named]),
    ([other], [other]),
  ]

  is_heard = each(false, true)
  for (theirs, left) in rows {
    save_elsewhere(tab, Library { samples: [other, named, named], open: 1 })
    tab.reload()
    tab.click("Delete sample")
    save_elsewhere(tab, Library { samples: theirs, open: 0 }, is_heard: is_heard)
    expect tab.is_visible(css("dialog")) == (not is_heard or left != theirs)
    if tab.is_visible(css("dialog")) { tab.click("Delete") }
    expect saved_library(tab).samples == left
    expect tab.is_visible("Deleted “named”. Undo brings it back.") == (left != theirs)
  }
}
