import test_tabs { css, open_tab, wait }
import ../geometry/vector { Vector }
import ../helpers { bar, open_with, saved_strokes, text_of }
import ../pen/editing { shifted }
import ../pen/stroke { Knot, Nib, Stroke }

with test_tabs

// A level line that's 3 pixels thick, and reaches from 580 to 920.
fn thread() -> Stroke {
  knots: List<Knot> = [Knot { x: 600, y: 300, angle: 0 }, Knot { x: 900, y: 300, angle: 0 }]
  Stroke { nib: Nib { width: 40, thickness: 3 }, knots }
}

test "a hairline is counted and marked where it is, until the letters are large enough" {
  tab = open_with([bar(), thread()])
  expect text_of(tab, "#verdict") == "1 hairline under 0.5 px, down to 0.30 px"
  mark = tab.attribute(css(".hairline"), "d") else ""
  expect mark.starts_with("M600.00,300.00L") and mark.contains("L900.00,300.00")
  tab.type("x-height", "23")
  expect text_of(tab, "#verdict") == "1 hairline under 0.5 px, down to 0.49 px"
  tab.type("x-height", "24")
  expect text_of(tab, "#verdict") == "No hairlines at this size."
    and tab.count(css(".hairline")) == 0
}

test "Thicken changes only the thin stroke, by no more than it needs" {
  tab = open_with([bar(), thread()])
  tab.click("Thicken")
  expect saved_strokes(tab).map(stroke => stroke.nib.thickness) == [10, 5]
  expect text_of(tab, "#verdict") == "No hairlines at this size."
  tab.click("Undo")
  expect saved_strokes(tab) == [bar(), thread()]
}

test "Thicken works at the smallest size and the loosest tolerance" {
  tab = open_tab("/")
  tab.type("x-height", "6")
  tab.type("Tolerance", "400")
  tab.click("Thicken")
  expect text_of(tab, "#verdict") == "No hairlines at this size."
}

test "the preview has the small screen's pixels, in which a hairline is faint" {
  tab = open_with([bar(), thread()])
  wait(100ms)

  // The ink spans 380 to 920 and 195 to 505. It's shown at a tenth, with a little to spare.
  expect tab.attribute(css("#actual"), "width") == "56"
    and tab.attribute(css("#actual"), "height") == "32"
  expect tab.color_at(css("#actual"), 3.5, 16.5).a == 255
  expect 0 < tab.color_at(css("#actual"), 40.5, 10.5).a < 100
}

test "the marks can be hidden, and the hairlines are still counted" {
  tab = open_with([thread()])
  expect tab.count(css(".hairline")) == 1
  tab.click("Mark hairlines")
  expect tab.count(css(".hairline")) == 0 and text_of(tab, "#verdict strong") == "1 hairline"
}

test "the preview follows the x-height" {
  tab = open_with([thread()])
  tab.type("x-height", "7")
  wait(100ms)

  // At a twentieth, the ink reaches from 29 to 46, and each side has a little to spare.
  expect tab.attribute(css("#actual"), "width") == "19"
  expect tab.attribute(css("#magnified"), "width") == "19"
}

test "the verdict gives the thinnest of several hairlines" {
  var finer = shifted(thread(), Vector { y: 100.0 })
  finer.nib.thickness = 2
  tab = open_with([thread(), finer])
  expect text_of(tab, "#verdict") == "2 hairlines under 0.5 px, down to 0.20 px"
}

test "every stroke has its mark, and is in the preview" {
  tab = open_with(List.filled_by(3, i => shifted(thread(), Vector { y: 100.0 * F64(i) })))
  wait(100ms)
  expect tab.count(css(".hairline")) == 3
  for i in 0..3 {
    expect tab.count(css(".hairline[d^='M600.00,{300 + 100 * i}.00']")) == 1
    expect tab.color_at(css("#actual"), 15.5, 0.5 + 10.0 * F64(i)).a > 0
  }
}
