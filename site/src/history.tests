// What is a step to undo, and what isn't.
import test_tabs { BrowserTab, css, open_tab }
import ./helpers {
  bar, open_desktop, open_shelf, open_with, places, press_keys, press_sheet_keys, pull,
  save_elsewhere, saved_library, saved_strokes, text_of,
}
import ./samples/sample { Sample }

with test_tabs

fn first_knot_in(tab: BrowserTab) -> (Int, Int) { places(saved_strokes(tab)[0])[0] }

test "Undo holds 200 steps, and a new step leaves nothing to redo" {
  set_time_limit(5m)
  tab = open_desktop()
  tab.focus(css("#sheet"))
  for _ in 0..201 { tab.press("right") }
  expect first_knot_in(tab) == (601, 200)
  for _ in 0..200 { tab.press("ctrl+z") }
  expect first_knot_in(tab) == (401, 200) and tab.is_disabled("Undo")
  press_sheet_keys(tab, "down")
  expect first_knot_in(tab) == (401, 201) and tab.is_disabled("Redo")
}

test "typing, a drag or a click that leaves the sample as it was is no step" {
  tab = open_desktop()
  for button in ["Lines", "Undo", "Label"] { tab.click(button) }
  press_keys(tab, "a backspace enter")

  // The thumb is 16 pixels wide, and the slider goes from 4 to 120.
  thumb = 8.0 + (tab.bounding_box("Width").width - 16.0) * 36.0 / 116.0
  tab.point_at("Width", thumb, 12.0)
  tab.pointer_down()
  tab.point_at("Width", thumb + 60.0, 12.0)
  expect tab.value("Width") != "40"
  tab.point_at("Width", thumb, 12.0)
  tab.pointer_up()
  for button in ["Flat", "Fewest"] { tab.click(button) }
  expect tab.value("Width") == "40" and tab.is_disabled("Undo")
  tab.click("Redo")
  expect tab.attribute("Lines", "aria-pressed") == "true"
}

test "a delete is a step, even if the blank sample that takes its place is just like it" {
  tab = open_shelf([Sample { name: "sample" }])
  tab.click("Delete sample")
  expect saved_library(tab).samples == [Sample { name: "sample" }] and tab.is_enabled("Undo")
}

test "a key changes no stroke, if the drag that it ends finds another tab's change" {
  tab = open_desktop()
  pull(tab, (400.0, 500.0), (500.0, 500.0))
  save_elsewhere(tab, saved_library(tab).added(Sample { name: "theirs" }), is_heard: false)
  tab.press("c")
  tab.pointer_up()
  expect saved_library(tab).samples.size == 2 and tab.count(css(".knot")) == 0
  expect saved_strokes(tab)[0].knots.all(knot => not knot.is_corner)
}

test "a change can be undone and redone, and outlasts a reload" {
  tab = open_tab("/")
  first = text_of(tab, "#point-count")
  expect tab.is_disabled("Undo")
  tab.type("Tolerance", "300")
  second = text_of(tab, "#point-count")
  tab.click("Undo")
  expect text_of(tab, "#point-count") == first
    and first != second
    and tab.value("Tolerance") == "25"
  tab.click("Redo")
  tab.reload()
  expect text_of(tab, "#point-count") == second
}

test "adding a sample is a step to undo" {
  tab = open_with([bar()])
  tab.click(each("New sample", "Duplicate sample"))
  expect tab.count(css(".card-title")) == 2
  tab.click("Undo")
  expect text_of(tab, ".card-title") == "test" and tab.is_disabled("Undo")
}

test "Undo goes back to the sample that was changed" {
  tab = open_tab("/")
  tab.type("Width", "80")
  tab.click("Open hello")
  tab.click("Undo")
  expect tab.value("Sample name") == "ampersand" and tab.value("Width") == "50"
  tab.click("Open ink")
  tab.click("Redo")
  expect tab.value("Sample name") == "ampersand" and tab.value("Width") == "80"
}
