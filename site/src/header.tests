// Export SVG and Copy SVG.
import test_tabs { open_tab, wait }
import ./helpers { bar, exported, open_with, text_of }

with test_tabs

test "a file states the exact size of its box" {
  expect exported(open_with([bar()], browser: "bar"))
    .contains(` width="40.2" height="310.2" viewBox="37990 19490 4020 31020" `)
  tab = open_tab("/")
  for (name, size, points, bytes) in [
    ("ampersand", ` width="530.64" height="490.84" `, "88", "1,112 bytes"),
    ("hello", ` width="995.52" height="343.82" `, "200", "2,355 bytes"),
  ] {
    tab.click("Open {name}")
    expect exported(tab).contains(size)
    expect text_of(tab, "#point-count") == points and text_of(tab, "#file-size") == bytes
  }
}

test "Copy gives the same file as Export" {
  tab = open_with([bar()])
  tab.click("Copy SVG")
  wait(100ms)
  expect tab.copied() == exported(tab)
  expect tab.is_visible("Copied an outline of 4 points.")
}

test "a blank sample has nothing to export" {
  tab = open_with([])
  expect text_of(tab, "#point-count") == "0" and text_of(tab, "#file-size") == "No file yet"
  expect tab.is_disabled("Export SVG") and tab.is_disabled("Copy SVG")
}
