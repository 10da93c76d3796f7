import test_tabs { BrowserTab, css, wait }
import ../helpers { bar, open_with }

with test_tabs

// The top of the nib, in the sheet's pixels.
fn nib_top(tab: BrowserTab) -> Int {
  path = tab.attribute(css(".moving-nib"), "d") else panic("there's no nib")
  (path.cut('L').0.cut(',').1?.to_int() else panic("the path has another form")) / 100
}

test "the nib travels down the stroke, and then the handles come back" {
  tab = open_with([bar()])
  tab.click("Replay")
  expect nib_top(tab) == 195 and tab.count(css(".knot")) == 0
  wait(300ms)
  expect 250 < nib_top(tab) < 450
  wait(1s)
  expect tab.count(css(".moving-nib")) == 0 and tab.count(css(".knot")) == 2
}

test "a replay stops when it's asked to, or when its stroke is deleted" {
  tab = open_with([bar()])
  tab.click("Replay")
  wait(200ms)
  tab.click(each("Stop the replay", "Delete stroke"))
  wait(50ms)
  expect tab.count(css(".unwritten")) == 0 and tab.is_visible("Replay")
}

test "a replay stops when the pen is set" {
  tab = open_with([bar()])
  for button in ["Draw", "Replay"] { tab.click(button) }
  wait(200ms)
  expect tab.is_visible("Stop the replay")
  if each(false, true) { tab.click("Oval") } else { tab.type("Width", "60") }
  wait(50ms)
  expect tab.is_visible("Replay")
}
