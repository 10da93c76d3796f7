// A double click whose first half closes a dialog.
import test_tabs { BrowserTab, css, open_tab, wait }
import ./helpers { text_of }

with test_tabs

fn click_again(tab: BrowserTab, after: Duration) {
  wait(after)
  tab.pointer_down()
  tab.pointer_up()
}

fn double_click(tab: BrowserTab, target: Str) {
  tab.click(target)
  click_again(tab, 150ms)
}

fn open_sample(tab: BrowserTab) -> (Text, Int, Text) {
  (tab.value("Sample name"), tab.count(css("#sheet .ink")), text_of(tab, "#point-count"))
}

test "a double click on a name in the set, on Cancel or on Delete draws nothing" {
  tab = open_tab("/")
  tab.resize(1400, 900)
  tab.click("Draw")
  tab.click("Export set")
  double_click(tab, css(".set-name button", text: "hello"))
  expect open_sample(tab) == ("hello", 3, "200") and tab.is_disabled("Undo")

  tab.click("Delete sample")
  double_click(tab, "Cancel")
  expect open_sample(tab) == ("hello", 3, "200") and tab.is_disabled("Undo")

  wait(1s)
  tab.click("Delete sample")
  double_click(tab, "Delete")
  expect text_of(tab, ".card-title") == "ampersand|ink|flourish"
  expect open_sample(tab) == ("ink", 6, "107")
  click_again(tab, 1s)
  expect tab.count(css("#sheet .ink")) == 7
}
