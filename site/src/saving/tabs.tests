// Two tabs that work on one shelf.
import test_tabs { css, open_tab, wait }
import ../helpers { bar, delete_sample, exported, open_with, save_elsewhere, saved_library }
import ../samples/sample { Sample }

with test_tabs

test "a second tab's change arrives, and Undo can't erase it" {
  (first, second) = (open_tab("/"), open_tab("/"))
  first.click("Lines")
  wait(100ms)
  second.type("Tolerance", "300")
  wait(100ms)
  expect first.value("Tolerance") == "300" and first.is_disabled("Undo")
  expect second.attribute("Lines", "aria-pressed") == "true"
  expect exported(first) == exported(second)
}

test "a tab stays on its sample when another tab adds or deletes one before it" {
  (first, second) = (open_tab("/"), open_tab("/"))
  first.click("Open hello")
  wait(100ms)
  if each(false, true) { delete_sample(second) } else { second.click("Duplicate sample") }
  wait(100ms)
  expect first.texts(css(".card-title")) == second.texts(css(".card-title"))
  expect first.value("Sample name") == "hello"
}

test "a tab that slept through another's work doesn't erase it" {
  tab = open_with([bar()])
  newer = saved_library(tab).added(Sample { name: "new", strokes: [bar()] })
  save_elsewhere(tab, newer, is_heard: false)
  tab.click(each("Open test", "Lines"))
  expect saved_library(tab).samples.has(newer.sample())
  expect tab.is_visible("Open new") and tab.value("Sample name") == "test"
}
