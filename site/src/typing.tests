// Undo and Redo from within the name and Label fields.
import test_tabs { BrowserTab, css, open_tab }
import ./helpers { exported, press_keys, saved_library, text_of }

with test_tabs

// The open sample's name and label, which have to be the saved ones.
fn shown(tab: BrowserTab) -> (Text, Text) {
  sample = saved_library(tab).sample()
  expect tab.value("Sample name") == sample.name and tab.value("Label") == sample.label
  (sample.name, sample.label)
}

test "the undo keys in another sample's Label go back to the sample that was labelled" {
  tab = open_tab("/")
  tab.click("Label")
  press_keys(tab, "a n d enter ctrl+a backspace")
  tab.click("Open hello")
  tab.click("Label")
  for (key, label, bytes) in [
    ("ctrl+z", "and", "1,131"), ("ctrl+z", "", "1,112"), ("ctrl+shift+z", "and", "1,131"),
  ] {
    tab.press(key)
    expect shown(tab) == ("ampersand", label) and text_of(tab, "#file-size") == "{bytes} bytes"
    expect saved_library(tab).samples[1].label == ""
  }

  tab.click("Open hello")
  expect exported(tab).size == 2355
}

test "the undo keys take back a spell of typing, and then the step before it" {
  tab = open_tab("/")
  tab.click("Sample name")
  press_keys(tab, "ctrl+a backspace a m p")
  tab.click("Open hello")
  tab.click("Label")
  press_keys(tab, "h i ctrl+z")
  expect shown(tab) == ("hello", "") and tab.texts(css(".card-title"))[0] == "amp"
  tab.press("ctrl+z")
  expect shown(tab) == ("ampersand", "")
  expect text_of(tab, ".card-title") == "ampersand|hello|ink|flourish"

  press_keys(tab, "a n d enter")
  tab.click("Undo")
  tab.click("Label")
  press_keys(tab, "ctrl+z ctrl+shift+z")
  expect shown(tab) == ("ampersand", "and")
}
