// What the tests of the set's list share.
import test_tabs { BrowserTab, becomes_true, css }
import ../helpers { open_shelf, text_of }
import ../samples/sample { Sample }

pub fn open_list(tab: BrowserTab) { run(tab, "Export set") }

pub fn open_set(samples: List<Sample>) -> BrowserTab {
  tab = open_shelf(samples)
  open_list(tab)
  tab
}

pub fn enter(tab: BrowserTab, field: Str, text: Str) {
  tab.type(field, text)
  tab.press("enter")
  settle(tab)
}

pub fn set_budget(tab: BrowserTab, text: Str) { enter(tab, "Budget (bytes)", text) }
pub fn set_x_height(tab: BrowserTab, text: Str) { enter(tab, "x-height (px)", text) }

// Waits until any job has ended, and the figures have come.
pub fn settle(tab: BrowserTab) {
  expect becomes_true(
    10s,
    () => not is_working(tab) and not obstacles(tab).contains("still coming"),
  )
}

pub fn run(tab: BrowserTab, button: Str) {
  tab.click(button)
  settle(tab)
}

pub fn is_working(tab: BrowserTab) -> Bool { tab.count(css(".set-list progress")) > 0 }
pub fn report(tab: BrowserTab) -> Text { text_of(tab, "#set-report") }
pub fn rows(tab: BrowserTab) -> List<Text> { tab.texts(css(".set-rows tr:has(.set-name)")) }
pub fn total(tab: BrowserTab) -> Text { text_of(tab, "#set-total") }
pub fn obstacles(tab: BrowserTab) -> Text { text_of(tab, "#set-obstacles") }

// The file has to be what the page said that it would be.
pub fn downloaded(tab: BrowserTab) -> Text {
  (shown, count) = (total(tab), tab.downloads().size)
  tab.click("Download set")
  file = tab.downloads()[count]
  points = file.body.count(byte => byte == ',')
  expect file.name == "pen-set.svg"
  expect shown == "{points.with_commas()} points, {file.body.size.with_commas()} bytes"
  file.text()
}
