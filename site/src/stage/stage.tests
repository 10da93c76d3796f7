import test_tabs { BrowserTab, css, open_tab }
import ../geometry/vector { Vector }
import ../helpers {
  bar, click_at, drag, exported, has_ink, open_desktop, open_with, places, points_in_file, pull,
  saved_strokes, text_of,
}
import ../outline/reader { paths_in }
import ../pen/editing { shifted }

with test_tabs

// Where the middle of an element is, in the sheet's pixels.
fn middle_of(tab: BrowserTab, selector: Str) -> (F64, F64) {
  (box, paper) = (tab.bounding_box(css(selector)), tab.bounding_box(css(".sheet")))
  scale = F64(sheet_width) / paper.width
  ((box.x + box.width / 2.0 - paper.x) * scale, (box.y + box.height / 2.0 - paper.y) * scale)
}

test "a dragged knot takes the ink with it, as one step to undo" {
  tab = open_with([bar()])
  pull(tab, (400.0, 500.0), (500.0, 450.0))
  tab.point_at(css("#sheet"), 700.0, 500.0)
  tab.pointer_up()
  expect places(saved_strokes(tab)[0]) == [(400, 200), (700, 500)]
  expect has_ink(exported(tab), 550.0, 350.0) and not has_ink(exported(tab), 400.0, 350.0)
  expect text_of(tab, "#point-count") == "6" and points_in_file(exported(tab)) == 6
  tab.click("Undo")
  expect saved_strokes(tab) == [bar()] and tab.is_disabled("Undo")
}

test "pulling the spine adds a knot, and clicking it doesn't" {
  tab = open_with([bar()])
  click_at(tab, 400.0, 350.0)
  expect tab.count(css(".knot")) == 2 and tab.is_disabled("Undo")
  drag(tab, (400.0, 350.0), (500.0, 350.0))
  [_, (x, y), _] = places(saved_strokes(tab)[0]) else panic("there should be three knots")
  expect x == 500 and 344 <= y <= 356
  expect tab.count(css(".knot.selected")) == 1 and has_ink(exported(tab), 515.0, 350.0)
}

test "the round handle turns the nib, and leaves the pressure alone" {
  tab = open_with([bar()])
  click_at(tab, 400.0, 200.0)
  drag(tab, middle_of(tab, ".handle.angle"), (500.0, 100.0))
  expect saved_strokes(tab)[0].knots.map(knot => (knot.angle, knot.pressure))
    == [(45, 100), (0, 100)]
  expect tab.texts(css(".handle-label")) == ["45°", "100%"]
  expect has_ink(exported(tab), 412.0, 188.0)
}

test "the square handle widens the nib, and leaves the angle alone" {
  tab = open_with([bar()])
  click_at(tab, 400.0, 200.0)
  (x, y) = middle_of(tab, ".handle.pressure")
  drag(tab, (x, y), (x - 10.0, y + 30.0))
  expect saved_strokes(tab)[0].knots.map(knot => (knot.angle, knot.pressure))
    == [(0, 150), (0, 100)]
  expect has_ink(exported(tab), 371.0, 200.0) and not has_ink(exported(tab), 369.0, 200.0)
}

test "dragging the ink moves the stroke, which stops at the sheet's edge" {
  tab = open_with([bar()])
  drag(tab, (415.0, 350.0), (515.0, 690.0))
  expect places(saved_strokes(tab)[0]) == [(500, 400), (500, 700)]
}

test "a click on bare paper selects nothing, and one on ink selects its stroke" {
  tab = open_with([bar()])
  click_at(tab, 800.0, 350.0)
  expect tab.count(css(".knot")) == 0
  click_at(tab, 400.0, 350.0)
  expect tab.count(css(".knot")) == 2
}

test "a touch that's interrupted puts the knot back" {
  tab = open_with([bar()])
  tab.finger_down(css("#sheet"), 400.0, 500.0)
  tab.finger_move(css("#sheet"), 600.0, 500.0)
  expect text_of(tab, "#point-count") == "6"
  tab.cancel_touch()
  expect text_of(tab, "#point-count") == "4" and tab.is_disabled("Undo")
}

test "a drag ends if another tab takes its stroke away" {
  tab = open_with([bar()])
  pull(tab, (400.0, 500.0), (500.0, 500.0))
  tab.store(:unsent, "library", `{"samples":[{"name":"blank"}],"open":0}`)
  tab.point_at(css("#sheet"), 600.0, 500.0)
  tab.pointer_up()
  expect saved_strokes(tab).is_empty() and text_of(tab, "#point-count") == "0"
}

test "Points shows one dot for each point that's counted" {
  tab = open_tab("/")
  tab.click(each("Fewest", "Smooth", "Lines"))
  tab.click("Points")
  dots = [".end-points", ".control-points"].sum(
    it => (tab.attribute(css(it), "d") else "").bytes.count(byte => byte == 'M')
  )
  expect text_of(tab, "#point-count") == "{dots}"
}

test "Sweep shows the nib's footprints" {
  tab = open_with([bar()])
  expect tab.count(css(".footprints")) == 0
  tab.click("Sweep")
  expect tab.attribute(css(".footprints"), "d")?.starts_with("M38000,19500L") == true
}

test "a knot follows the pointer when the sheet is zoomed and panned" {
  tab = open_with([bar()])
  tab.click("Zoom in")
  drag(tab, (800.0, 400.0), (900.0, 300.0))
  expect tab.count(css(".knot")) == 2

  // The knot at (400, 500) went to (200, 650) with the zoom, and then moved with the pan.
  drag(tab, (300.0, 550.0), (400.0, 550.0))
  expect places(saved_strokes(tab)[0]) == [(400, 200), (450, 500)]
}

test "a second finger turns a drag into a pinch" {
  tab = open_with([bar()])
  width = tab.bounding_box(css(".sheet")).width
  tab.finger_down(css("#sheet"), 400.0, 500.0)
  tab.finger_move(css("#sheet"), 450.0, 500.0)
  tab.finger_down(css("#sheet"), 650.0, 500.0, finger: 2)
  tab.finger_move(css("#sheet"), 850.0, 500.0, finger: 2)
  tab.finger_up()
  tab.finger_up(finger: 2)
  expect saved_strokes(tab) == [bar()] and text_of(tab, "#point-count") == "4"
  expect (tab.bounding_box(css(".sheet")).width / width).is_near(2.0, 0.05)
}

test "Shift snaps the angle, and makes the spine move the whole stroke" {
  tab = open_with([bar()])
  tab.key_down("shift")
  drag(tab, middle_of(tab, ".handle.angle"), (500.0, 150.0))
  drag(tab, (400.0, 350.0), (500.0, 350.0))
  tab.key_up("shift")
  expect saved_strokes(tab)[0].knots.map(knot => (knot.x, knot.angle)) == [(500, 30), (500, 0)]
}

test "the hint and the cursor say what a press would take hold of" {
  tab = open_desktop()
  for (x, y, words, arrow) in [
    (400.0, 500.0, "Drag this knot", "grab"),
    (400.0, 350.0, "Pull the spine", "copy"),
    (415.0, 350.0, "Click to select", "move"),
    (800.0, 350.0, "Pull the blue spine", "default"),
  ] {
    tab.point_at(css("#sheet"), x, y)
    expect text_of(tab, ".hint").starts_with(words)
    expect tab.attribute(css("#sheet"), "style") == "cursor: {arrow};"
  }
}

test "the sheet draws every path of the file, at the place and size that the file has it" {
  tab = open_with([bar(), shifted(bar(), Vector { x: 200.0, y: 100.0 })])
  paths = paths_in(exported(tab))
  expect tab.count(css("#sheet .ink")) == 2
  for path in paths { expect tab.count(css("#sheet .ink[d='{path}']")) == 1 }

  paper = tab.bounding_box(css(".sheet"))
  scale = 1200.0 / paper.width
  for i, box in tab.bounding_boxes(css("#sheet .ink")) {
    expect ((box.x - paper.x) * scale).is_near(380.0 + 200.0 * F64(i), 0.1)
    expect ((box.y - paper.y) * scale).is_near(195.0 + 100.0 * F64(i), 0.1)
    expect (box.height * scale).is_near(310.0, 0.1)
  }
}
