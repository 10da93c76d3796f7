// What the page tests share.
import json
import test_tabs { BrowserTab, becomes_true, css, open_blank_tab }
import ./geometry/vector { Vector }
import ./outline/reader { is_filled, paths_in, read_path }
import ./pen/stroke { Knot, Nib, Stroke }
import ./samples/library { Library }
import ./samples/sample { Sample }

// An upright bar that covers x from 380 to 420, and y from 195 to 505.
pub fn bar() -> Stroke {
  knots: List<Knot> = [Knot { x: 400, y: 200, angle: 0 }, Knot { x: 400, y: 500, angle: 0 }]
  Stroke { nib: Nib { width: 40, thickness: 10 }, knots }
}

pub fn open_with(strokes: List<Stroke>, browser: Str = "tab") -> BrowserTab {
  open_shelf([Sample { name: "test", strokes, letter_size: 14 }], browser: browser)
}

// The page carries this over from `:local`, since a blank tab can't write to `:unsent`.
pub fn open_shelf(samples: List<Sample>, browser: Str = "tab") -> BrowserTab {
  tab = open_blank_tab(browser: browser)
  tab.store(:local, "library", json.encode(Library { samples, open: 0 }))
  tab.visit("/")
  tab
}

// One sample, in a window of 1400 by 900.
pub fn open_desktop(strokes: List<Stroke> = [bar()]) -> BrowserTab {
  tab = open_with(strokes)
  tab.resize(1400, 900)
  tab
}

// It has a touch screen, and shows the starters.
pub fn open_phone(width: Int, height: Int) -> BrowserTab {
  tab = open_blank_tab()
  tab.add_touch_screen()
  tab.resize(width, height)
  tab.visit("/")
  tab
}

// Presses keys such as "ctrl+a backspace h i", wherever the focus is.
pub fn press_keys(tab: BrowserTab, keys: Str) {
  for key in keys.words() { tab.press(key) }
}

pub fn press_sheet_keys(tab: BrowserTab, keys: Str) {
  for key in keys.words() { tab.press_in(css("#sheet"), key) }
}

// Saves a shelf as another tab would. A tab that's asleep doesn't hear of that.
pub fn save_elsewhere(tab: BrowserTab, library: Library, is_heard: Bool = true) {
  tab.store(:unsent, "library", json.encode(library), is_heard: is_heard)
}

pub fn text_of(tab: BrowserTab, selector: Str) -> Text { tab.texts(css(selector)).join("|") }

// The cards get their pictures and counts a little after their names.
pub fn wait_for_cards(tab: BrowserTab) {
  expect becomes_true(5s, () => tab.count(css(".card-count")) == tab.count(css(".card-title")))
}

pub fn exported(tab: BrowserTab) -> Text {
  tab.click("Export SVG")
  (tab.downloads().last() else panic("nothing was downloaded")).text()
}

// Says yes, if the page asks.
pub fn delete_sample(tab: BrowserTab) {
  tab.click("Delete sample")
  if tab.is_visible(css("dialog")) { tab.click("Delete") }
}

pub fn points_in_file(file: Str) -> Int {
  paths_in(file).sum(path => read_path(path).sum(it => it.point_count))
}

// Whether the exported file has ink at this place on the sheet.
pub fn has_ink(file: Str, x: F64, y: F64) -> Bool {
  paths_in(file).any(path => is_filled(read_path(path).map(it => it.trace()), Vector { x, y }))
}

pub fn saved_library(tab: BrowserTab) -> Library {
  text = tab.stored(:unsent, "library") else tab.stored(:local, "library") else ""
  json.try_decode<Library>(text) else panic("nothing is saved")
}

pub fn saved_strokes(tab: BrowserTab) -> List<Stroke> { saved_library(tab).sample().strokes }

// Presses at one place on the sheet, and moves to another without letting go.
pub fn pull(tab: BrowserTab, from: (F64, F64), to: (F64, F64)) {
  tab.point_at(css("#sheet"), from.0, from.1)
  tab.pointer_down()
  tab.point_at(css("#sheet"), to.0, to.1)
}

pub fn drag(tab: BrowserTab, from: (F64, F64), to: (F64, F64)) {
  pull(tab, from, to)
  tab.pointer_up()
}

pub fn click_at(tab: BrowserTab, x: F64, y: F64) { drag(tab, (x, y), (x, y)) }

pub fn places(stroke: Stroke) -> List<(Int, Int)> {
  stroke.knots.map(knot => (Int(knot.x), Int(knot.y)))
}

pub fn bar_named(name: Str) -> Sample { Sample { name, strokes: [bar()] } }

pub fn open_bar() -> BrowserTab { open_shelf([bar_named("bar")]) }
