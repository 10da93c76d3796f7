// The page in small and low windows.
import test_tabs { BrowserTab, css, open_blank_tab, open_tab }
import ./helpers { open_phone, saved_library }
import ./samples/export { Export }

with test_tabs

test "on a phone held sideways, the whole sheet can be seen, and a finger can use the page" {
  set_time_limit(120s)
  (width, height) = each((844, 390), (821, 360), (915, 320), (667, 375), (320, 320))
  tab = open_phone(width, height)
  expect not tab.overflows_horizontally(css("html"))
  tab.scroll_by(css("header.top"), 0.0, tab.bounding_box(css(".stage")).y - 20.0)
  sheet = tab.bounding_box(css(".sheet"))
  expect sheet.width >= 300.0 and sheet.height >= 175.0
  expect sheet.y >= 0.0 and sheet.y + sheet.height <= F64(height)

  tab.finger_down(css("#sheet"), 390.0, 465.0)
  tab.finger_move(css("#sheet"), 290.0, 465.0)
  tab.finger_up()
  for target in ["Tolerance", "x-height", "Open flourish", "Export SVG"] { tab.tap(target) }
  ampersand = saved_library(tab).samples[0]
  expect ampersand.strokes[0].knots[7].x == 290 and ampersand.letter_size == 15
  expect ampersand.fit.tolerance == 205 and tab.downloads()[0].name == "flourish.svg"
}

fn sheet_in(tab: BrowserTab) -> List<F64> {
  box = tab.bounding_box(css(".sheet"))
  [box.x, box.y, box.width, box.height].map(length => length.round())
}

test "an upright phone and a desktop keep their sheets" {
  expect sheet_in(open_phone(390, 844)) == [0.0, 288.0, 390.0, 228.0]
  desktop = open_tab("/", browser: "desktop")
  desktop.resize(1400, 900)
  expect sheet_in(desktop) == [16.0, 129.0, 1038.0, 606.0]
}
