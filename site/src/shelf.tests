import test_tabs { css, open_tab }
import ./helpers { bar, drag, exported, open_with, points_in_file, saved_library, text_of }

with test_tabs

test "each card has its own sample's count, and opens that sample" {
  tab = open_tab("/")
  counts = tab.texts(css(".card-count"))
  for i, name in ["ampersand", "hello", "ink", "flourish"] {
    tab.click("Open {name}")
    expect counts[i] == "{points_in_file(exported(tab))} pts"
    expect tab.downloads()[i].name == "{name}.svg" and tab.value("Sample name") == name
  }

  tab.reload()
  expect tab.value("Sample name") == "flourish" and tab.is_disabled("Undo")
}

test "a card's picture is cropped as its file is" {
  tab = open_tab("/")
  tab.click("Open ink")
  box = tab.attribute(css(`[aria-current="true"] svg`), "viewBox") else panic("it has a box")
  expect exported(tab).contains("viewBox=\"{box}\"")
}

test "a new sample is blank, and ready to draw on" {
  tab = open_with([bar()])
  tab.click("New sample")
  tab.click("New sample")
  expect text_of(tab, ".card-title") == "test|sample|sample 2"

  // A slanted flat nib that moves in a straight line makes a hexagon.
  drag(tab, (300.0, 300.0), (500.0, 300.0))
  expect text_of(tab, ".card-count") == "4 pts|0 pts|6 pts"
}

test "a duplicate can be changed without changing the original" {
  tab = open_with([bar()])
  tab.click("Duplicate sample")
  tab.type("Width", "80")
  expect saved_library(tab).samples.map(sample => sample.strokes[0].nib.width + 0) == [40, 80]
}

test "adding a sample is a step to undo" {
  tab = open_with([bar()])
  tab.click(each("New sample", "Duplicate sample"))
  expect tab.count(css(".card-title")) == 2
  tab.click("Undo")
  expect text_of(tab, ".card-title") == "test" and tab.is_disabled("Undo")
}

test "deleting a sample opens the one that takes its place, or else the one before" {
  tab = open_tab("/")
  tab.click("Open ink")
  tab.click("Delete sample")
  expect tab.value("Sample name") == "flourish"
  tab.click("Delete sample")
  expect tab.value("Sample name") == "hello" and text_of(tab, ".card-title") == "ampersand|hello"
}

test "a name that's still being typed stays with its own sample" {
  tab = open_tab("/")
  tab.type("Sample name", "and")
  tab.click("Open ink")
  tab.reload()
  expect text_of(tab, ".card-title") == "and|hello|ink|flourish"
}

test "a name outlasts a reload that comes before its field is left" {
  tab = open_tab("/")
  tab.type("Sample name", "and")
  tab.reload()
  expect tab.value("Sample name") == "and"
}

test "deleting the last sample leaves a blank one, and Undo brings it back" {
  tab = open_with([bar()])
  tab.click("Delete sample")
  expect text_of(tab, ".card-title") == "sample" and text_of(tab, "#point-count") == "0"
  tab.click("Undo")
  expect text_of(tab, ".card-title") == "test" and text_of(tab, "#point-count") == "4"
}

test "Undo goes back to the sample that was changed" {
  tab = open_tab("/")
  tab.type("Width", "80")
  tab.click("Open hello")
  tab.click("Undo")
  expect tab.value("Sample name") == "ampersand" and tab.value("Width") == "50"
  tab.click("Open ink")
  tab.click("Redo")
  expect tab.value("Sample name") == "ampersand" and tab.value("Width") == "80"
}

test "one slip onto Delete sample loses nothing" {
  tab = open_with([bar()])
  tab.click("Delete sample")
  tab.reload()
  expect text_of(tab, ".card-title") == "test" and text_of(tab, "#point-count") == "4"
}
