import test_tabs { css }
import ./helpers {
  bar, click_at, exported, has_ink, open_with, places, press_keys, press_sheet_keys, pull,
  saved_strokes, text_of,
}

with test_tabs

test "the nib's width, thickness and shape are the ink's" {
  tab = open_with([bar()])
  tab.type("Width", "100")
  tab.type("Thickness", "20")
  file = exported(tab)
  expect has_ink(file, 351.0, 191.0)
    and not has_ink(file, 349.0, 300.0)
    and not has_ink(file, 400.0, 189.0)
  tab.click("Oval")
  expect has_ink(exported(tab), 400.0, 191.0) and not has_ink(exported(tab), 351.0, 191.0)
  tab.click("Undo")
  expect exported(tab) == file
}

test "the sliders change just the selected knot, until its angle is spread" {
  tab = open_with([bar()])
  tab.click("Next knot")
  expect tab.is_visible("Knot 2 of 2")
  tab.type("Angle", "60")
  tab.type("Pressure", "50")
  tab.click("Previous knot")
  expect tab.value("Angle") == "0" and tab.value("Pressure") == "100"
  tab.click("Previous knot")
  tab.click("Use this angle throughout")
  expect saved_strokes(tab)[0].knots.map(knot => (knot.angle, knot.pressure))
    == [(60, 100), (60, 50)]
}

test "a knot can be added, nudged and made a corner from the keyboard" {
  tab = open_with([bar()])
  tab.press("a")
  for _ in 0..10 { press_sheet_keys(tab, "shift+right") }
  press_sheet_keys(tab, "left")
  tab.press("c")
  knot = saved_strokes(tab)[0].knots[1]
  expect knot.x == 499 and 344 <= knot.y <= 356 and knot.is_corner
  expect tab.is_checked("Corner") and tab.is_visible("Knot 2 of 3")
}

test "the arrow keys on a slider don't move the knot" {
  tab = open_with([bar()])
  tab.press_in("Pressure", "right")
  expect tab.attribute(css(".spine"), "d")?.starts_with("M400.00,200.00") == true
}

test "deleting goes knot by knot, takes the stroke last, and can be undone" {
  tab = open_with([bar()])
  tab.press("delete")
  expect places(saved_strokes(tab)[0]) == [(400, 500)] and tab.is_disabled("Add a knot")
  tab.press("a")
  tab.press("backspace")
  expect saved_strokes(tab).is_empty()
  press_keys(tab, "delete n a c")
  tab.press("ctrl+z")
  tab.press("ctrl+z")
  expect saved_strokes(tab) == [bar()] and tab.is_visible("Knot 1 of 2")
}

test "Escape drops a drag, and Undo or Delete ends one" {
  tab = open_with([bar()])
  pull(tab, (400.0, 500.0), (600.0, 500.0))
  key = each("escape", "ctrl+z", "delete")
  tab.press(key)
  tab.point_at(css("#sheet"), 700.0, 500.0)
  tab.pointer_up()
  expect places(saved_strokes(tab)[0]) == if key == "delete" { [(400, 200)] } else { places(bar()) }
  expect text_of(tab, "#point-count") == "4"
}

test "deleting one stroke leaves the other" {
  tab = open_with([bar(), shifted(bar(), Vector { x: 200.0 })])
  click_at(tab, 615.0, 300.0)
  tab.click("Delete stroke")
  expect saved_strokes(tab) == [bar()] and tab.is_visible("Click a stroke to change its nib.")
}

test "the help opens and closes" {
  tab = open_with([bar()])
  tab.press("?")
  expect tab.is_visible("Shaping a stroke")
  tab.click("Close")
  expect not tab.is_visible("Shaping a stroke")
}
