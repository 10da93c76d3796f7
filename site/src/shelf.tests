import test_tabs { css, open_tab }
import ./helpers { bar, drag, exported, open_with, points_in_file, text_of, wait_for_cards }

with test_tabs

test "each card has its own sample's count, and opens that sample" {
  tab = open_tab("/")
  wait_for_cards(tab)
  counts = tab.texts(css(".card-count"))
  for i, name in ["ampersand", "hello", "ink", "flourish"] {
    tab.click("Open {name}")
    expect counts[i] == "{points_in_file(exported(tab))} pts"
    expect tab.downloads()[i].name == "{name}.svg" and tab.value("Sample name") == name
  }

  tab.reload()
  expect tab.value("Sample name") == "flourish" and tab.is_disabled("Undo")
}

test "a card's picture is cropped as its file is" {
  tab = open_tab("/")
  tab.click("Open ink")
  box = tab.attribute(css(`[aria-current="true"] svg`), "viewBox") else panic("it has a box")
  expect exported(tab).contains("viewBox=\"{box}\"")
}

test "a new sample is blank, and ready to draw on" {
  tab = open_with([bar()])
  tab.click("New sample")
  tab.click("New sample")
  expect text_of(tab, ".card-title") == "test|sample|sample 2"

  // A slanted flat nib that moves in a straight line makes a hexagon.
  drag(tab, (300.0, 300.0), (500.0, 300.0))
  wait_for_cards(tab)
  expect text_of(tab, ".card-count") == "4 pts|0 pts|6 pts"
}
