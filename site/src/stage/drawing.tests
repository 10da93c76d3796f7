import test_tabs { css }
import ../helpers {
  bar, click_at, drag, exported, has_ink, open_with, places, pull, saved_strokes, text_of,
}
import ../pen/stroke { Nib }

with test_tabs

test "a drawn stroke that crosses itself is solid there, and open in its loop" {
  tab = open_with([])
  tab.click("Draw")
  pull(tab, (300.0, 500.0), (700.0, 200.0))
  for (x, y) in [(300.0, 200.0), (700.0, 500.0)] { tab.point_at(css("#sheet"), x, y) }
  expect tab.count(css(".wet-ink")) == 1
  tab.pointer_up()
  expect tab.count(css(".wet-ink")) == 0
  expect places(saved_strokes(tab)[0]) == [(300, 500), (700, 200), (300, 200), (700, 500)]
  file = exported(tab)
  expect has_ink(file, 500.0, 350.0) and not has_ink(file, 500.0, 260.0)
}

test "the pen starts as the selected stroke's, and changing it leaves that stroke alone" {
  tab = open_with([bar()])
  tab.click("Draw")
  expect tab.value("Width") == "40" and tab.count(css(".knot")) == 0
  tab.type("Width", "60")
  tab.type("Angle", "90")
  tab.press("delete")
  drag(tab, (400.0, 200.0), (800.0, 200.0))
  [first, second] = saved_strokes(tab) else panic("there should be two strokes")
  expect first == bar() and second.nib == Nib { width: 60, thickness: 10 }
  expect has_ink(exported(tab), 600.0, 229.0)
}

test "the stroke that was just drawn is ready to shape, and Undo removes it" {
  tab = open_with([bar()])
  tab.press("d")
  drag(tab, (600.0, 200.0), (800.0, 200.0))
  tab.press("s")
  drag(tab, (800.0, 200.0), (800.0, 300.0))
  expect places(saved_strokes(tab)[1]) == [(600, 200), (800, 300)]
  tab.click("Undo")
  tab.click("Undo")
  expect saved_strokes(tab) == [bar()]
}

test "a slight bend in the hand's line is kept" {
  tab = open_with([])
  tab.click("Draw")
  pull(tab, (300.0, 300.0), (500.0, 312.0))
  tab.point_at(css("#sheet"), 700.0, 300.0)
  tab.pointer_up()
  expect places(saved_strokes(tab)[0]).has((500, 312))
}

test "a click makes a dot" {
  tab = open_with([])
  tab.click("Draw")
  click_at(tab, 500.0, 300.0)
  expect places(saved_strokes(tab)[0]) == [(500, 300)] and text_of(tab, "#point-count") == "4"
}

test "Escape, or a change of tool, drops a stroke that's half drawn" {
  tab = open_with([bar()])
  tab.click("Draw")
  pull(tab, (600.0, 200.0), (800.0, 200.0))
  tab.press(each("escape", "s"))
  tab.point_at(css("#sheet"), 900.0, 300.0)
  tab.pointer_up()
  expect saved_strokes(tab) == [bar()] and tab.count(css(".wet-ink")) == 0
}

test "a line that leaves the sheet stays on its edge" {
  tab = open_with([])
  tab.click("Draw")
  drag(tab, (1000.0, 300.0), (1400.0, 300.0))
  expect places(saved_strokes(tab)[0]) == [(1000, 300), (1200, 300)]
}

test "a mouse that wanders over the sheet doesn't join a finger's line" {
  tab = open_with([])
  tab.click("Draw")
  tab.finger_down(css("#sheet"), 300.0, 300.0)
  tab.point_at(css("#sheet"), 900.0, 600.0)
  tab.finger_move(css("#sheet"), 500.0, 300.0)
  tab.finger_up()
  expect places(saved_strokes(tab)[0]) == [(300, 300), (500, 300)]
}
