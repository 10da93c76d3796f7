import test_tabs { css }
import ./helpers { bar, open_with, places, saved_strokes }

with test_tabs

test "a blank sample can be given a stroke from the keyboard" {
  tab = open_with([])
  tab.press("i")
  tab.press("right")
  expect saved_strokes(tab).map(places) == [[(601, 280), (601, 420)]]
}

test "the keyboard can bring the side of a zoomed sheet into view" {
  tab = open_with([bar()])
  tab.click("Zoom in")
  tab.press("escape")
  for _ in 0..6 { tab.press_in(css("#sheet"), "left") }
  expect tab.attribute(css("#sheet > g"), "transform") == "translate(0 -350) scale(2)"
  expect saved_strokes(tab) == [bar()]
}
