// The name and Label fields: typing, saving, and Undo and Redo from within them.
import test_tabs { BrowserTab, css, open_tab, wait }
import ../helpers { bar_named, exported, open_bar, open_phone, press_keys, saved_library, text_of }
import ../outline/reader { title_in }
import ../samples/sample { Sample }

with test_tabs

test "a name that's still being typed stays with its own sample" {
  tab = open_tab("/")
  tab.type("Sample name", "and")
  tab.click("Open ink")
  tab.reload()
  expect text_of(tab, ".card-title") == "and|hello|ink|flourish"
}

test "a name outlasts a reload that comes before its field is left" {
  tab = open_tab("/")
  tab.type("Sample name", "and")
  tab.reload()
  expect tab.value("Sample name") == "and"
}

test "a spell of typing is one step, and each letter is saved and reaches another tab" {
  (tab, second) = (open_bar(), open_tab("/"))
  tab.focus("Label")
  press_keys(tab, "t a l l space b a r")
  tab.press("tab")
  wait(100ms)
  expect second.value("Label") == "tall bar"
  tab.click("Undo")
  expect tab.value("Label") == "" and tab.is_disabled("Undo")
  tab.click("Redo")
  expect tab.value("Label") == "tall bar"

  tab.focus("Label")
  press_keys(tab, "end space t w o")
  expect tab.is_visible("Knot 1 of 2")
  tab.reload()
  expect tab.value("Label") == "tall bar two"
  expect saved_library(tab).samples == [Sample { ..bar_named("bar"), label: "tall bar two" }]
}

test "the sheet's keys are only letters in a label" {
  tab = open_bar()
  tab.focus("Label")
  press_keys(tab, "d i w n p a c ? x backspace left delete")
  expect saved_library(tab).samples == [Sample { ..bar_named("bar"), label: "diwnpac" }]
  expect tab.attribute("Shape", "aria-pressed") == "true" and tab.is_visible("Knot 1 of 2")
  expect tab.count(css("dialog")) == 0
}

test "the Label field drops what no file could hold" {
  tab = open_bar()
  tab.type("Label", "a\u{1}b\u{ffff}")
  expect tab.value("Label") == "ab" and title_in(exported(tab)) == "ab"
}

test "the Label field is on a phone's first screen, clear of the sheet" {
  tab = open_phone(320, 568)
  box = tab.bounding_box(css("#label"))
  expect box.x >= 0.0 and box.x + box.width <= 320.0 and box.width >= 200.0
  expect box.y >= 0.0 and box.y + box.height <= tab.bounding_box(css(".stage")).y
  tab.tap("Label")
  tab.press("a")
  expect saved_library(tab).sample().label == "a" and not tab.overflows_horizontally(css("html"))
}

// The open sample's name and label, which have to be the saved ones.
fn shown(tab: BrowserTab) -> (Text, Text) {
  sample = saved_library(tab).sample()
  expect tab.value("Sample name") == sample.name and tab.value("Label") == sample.label
  (sample.name, sample.label)
}

test "the undo keys in another sample's Label go back to the sample that was labelled" {
  tab = open_tab("/")
  tab.click("Label")
  press_keys(tab, "a n d enter ctrl+a backspace")
  tab.click("Open hello")
  tab.click("Label")
  for (key, label, bytes) in [
    ("ctrl+z", "and", "1,131"), ("ctrl+z", "", "1,112"), ("ctrl+shift+z", "and", "1,131"),
  ] {
    tab.press(key)
    expect shown(tab) == ("ampersand", label) and text_of(tab, "#file-size") == "{bytes} bytes"
    expect saved_library(tab).samples[1].label == ""
  }

  tab.click("Open hello")
  expect exported(tab).size == 2355
}

test "the undo keys take back a spell of typing, and then the step before it" {
  tab = open_tab("/")
  tab.click("Sample name")
  press_keys(tab, "ctrl+a backspace a m p")
  tab.click("Open hello")
  tab.click("Label")
  press_keys(tab, "h i ctrl+z")
  expect shown(tab) == ("hello", "") and tab.texts(css(".card-title"))[0] == "amp"
  tab.press("ctrl+z")
  expect shown(tab) == ("ampersand", "")
  expect text_of(tab, ".card-title") == "ampersand|hello|ink|flourish"

  press_keys(tab, "a n d enter")
  tab.click("Undo")
  tab.click("Label")
  press_keys(tab, "ctrl+z ctrl+shift+z")
  expect shown(tab) == ("ampersand", "and")
}
