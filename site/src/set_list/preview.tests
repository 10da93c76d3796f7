import test_tabs { css }
import ../helpers { bar_named }
import ../outline/reader { paths_in }
import ./steps { downloaded, open_set, set_x_height }

with test_tabs

test "the ticked samples are side by side, at actual size, on one baseline" {
  var low = bar_named("low")
  (low.strokes[0].knots[0].y, low.strokes[0].knots[1].y) = (500, 600)
  tab = open_set([bar_named("left out"), bar_named("bar"), low])
  tab.click("Include left out")

  for size in [7, 24] {
    set_x_height(tab, "{size}")
    scale = F64(size) / 140.0
    [bar, under] = tab.bounding_boxes(css(".set-symbol")) else panic("two are ticked")
    level = tab.bounding_box(css(".set-baseline")).y
    expect bar.x + bar.width < under.x and bar.width.is_near(40.0 * scale, 0.02)
    expect bar.height.is_near(310.0 * scale, 0.02) and under.height.is_near(110.0 * scale, 0.02)
    expect (level - bar.y).is_near(265.0 * scale, 0.02)
    expect (level - under.y).is_near(-35.0 * scale, 0.02)

    // Nothing is cut off.
    frame = tab.bounding_box(css(".set-preview svg"))
    expect frame.y <= bar.y and under.y + under.height <= frame.y + frame.height
    expect frame.x <= bar.x and under.x + under.width <= frame.x + frame.width
  }

  for path in paths_in(downloaded(tab)) { expect tab.count(css(".set-symbol [d='{path}']")) == 1 }
}
