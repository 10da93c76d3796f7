import json
import test_tabs { css, open_blank_tab }
import ../helpers { bar_named, open_phone, open_shelf, press_keys, save_elsewhere, saved_library }
import ../samples/library { Library }
import ../samples/sample { Sample }
import ./steps { downloaded, obstacles, open_list, open_set, rows, settle, total }

with test_tabs

test "the bar and a blank sample make one row, and a file of three lines" {
  tab = open_set([bar_named("bar"), Sample { name: "blank" }])
  expect rows(tab) == ["bar 4 164 0"] and total(tab) == "4 points, 212 bytes"
  expect downloaded(tab).split('\n').list() == [
    `<svg xmlns="http://www.w3.org/2000/svg">`,
    `<symbol id="pen-bar" viewBox="37990 19490 4020 31020" width="2.87" height="22.16" `
      + `data-baseline="18.94"><path d="M42000,19500l0,31000l-4000,0l0,-31000z"/></symbol>`,
    "</svg>",
    "",
  ]
}

test "the starters that an earlier release saved are all ticked, and a tick outlasts a reload" {
  tab = open_blank_tab()
  earlier = json.encode(Library()).replace(`,"is_ticked":true`, "")
  expect not earlier.contains("tick")
  tab.store(:local, "library", earlier)
  tab.visit("/")
  open_list(tab)
  expect rows(tab)
    == ["ampersand 88 1,099 7", "hello 200 2,337 15", "ink 107 1,337 4", "flourish 107 1,316 13"]
  expect total(tab) == "502 points, 6,137 bytes"
  expect downloaded(tab).contains(` width="71.11" height="24.56" data-baseline="23.69">`)

  tab.click("Include hello")
  tab.reload()
  open_list(tab)
  expect not tab.is_checked("Include hello") and rows(tab)[1] == "hello 200 2,337 15"
  expect total(tab) == "302 points, 3,800 bytes" and not downloaded(tab).contains("pen-hello")
}

test "each name has its own id, and ticked samples that share one are marked" {
  tab = open_set(["a", "A", "&", "é, 2", "a b", "a-b", "😀", ""].map(name => bar_named(name)))
  expect total(tab).starts_with("32 points")
  expect downloaded(tab).split_text(` id="`).list()[1..].map(rest => "{rest.cut('"').0}").join(" ")
    == "pen-a pen-A pen-_26_ pen-_e9__2c_-2 pen-a-b pen-a_2d_b pen-_1f600_ pen-untitled"

  tab.click(css(".set-name button", text: "A"))
  tab.type("Sample name", " a ")
  open_list(tab)
  expect rows(tab).map(row => row.contains("Same name"))
    == [true, true, false, false, false, false, false, false]
  expect tab.is_disabled("Download set") and obstacles(tab).contains("share a name")

  for place in 0..2 {
    tick = css(`.set-rows [data-place="` + "{place}" + `"] input`)
    tab.click(tick)
    expect not rows(tab).any(row => row.contains("Same name")) and obstacles(tab) == ""
    expect downloaded(tab).split_text(`"pen-a"`).list().size == 2
    tab.click(tick)
  }
}

test "Download is off, and says why, until the figures have come and while nothing is ticked" {
  tab = open_shelf([bar_named("bar")])
  tab.click("Export set")
  expect rows(tab) == ["bar … … …"] and total(tab) == "No file yet"
  expect tab.is_disabled("Download set")
    and obstacles(tab) == "The figures are still coming: 0 of 1."
  settle(tab)
  expect tab.is_enabled("Download set")
  tab.click("Include bar")
  expect tab.is_disabled("Download set") and obstacles(tab) == "Nothing is ticked."
}

test "a shelf with no strokes has an empty list" {
  tab = open_set([Sample { name: "blank" }])
  expect tab.is_visible("No sample has a stroke yet.") and tab.is_disabled("Download set")
}

test "a row's name and tick are its own sample's, when blank ones are left out" {
  tab = open_set([Sample { name: "blank" }, bar_named("first"), bar_named("second")])
  tab.click("Include first")
  expect saved_library(tab).samples.map(sample => sample.is_ticked) == [true, false, true]
  tab.click(css(".set-name button", text: "second"))
  expect tab.count(css("dialog")) == 0 and tab.value("Sample name") == "second"
}

test "a duplicate has its original's tick, and a new sample is ticked" {
  tab = open_shelf([Sample { ..bar_named("bar"), is_ticked: false }])
  tab.click("Duplicate sample")
  tab.click("New sample")
  expect saved_library(tab).samples.map(sample => sample.is_ticked) == [false, false, true]
}

test "a tick is a step to undo, with the list's buttons or with the keys" {
  tab = open_set([bar_named("a"), bar_named("b")])
  uses_keys = each(false, true)
  expect tab.is_disabled(css(`.set-list [aria-label="Undo"]`))
  tab.click("Include b")
  if uses_keys { tab.press("ctrl+z") } else { tab.click("Undo") }
  expect tab.is_checked("Include b") and total(tab) == "8 points, 372 bytes"

  // The button that had the focus is off by now.
  tab.press("ctrl+shift+z")
  expect not tab.is_checked("Include b") and total(tab) == "4 points, 210 bytes"
  tab.press("ctrl+z")
  if uses_keys { tab.press("ctrl+y") } else { tab.click("Redo") }
  expect saved_library(tab).samples.map(sample => sample.is_ticked) == [true, false]
}

test "the sheet's keys do nothing while the list is open, wherever the focus is" {
  tab = open_shelf([bar_named("bar")])
  tab.click("Lines")
  saved = saved_library(tab)
  open_list(tab)
  match each("button", "heading", "button that's off") {
    "button" => {}
    "heading" => tab.click(css("dialog h2"))
    else => for label in ["Undo", "Redo"] { tab.click(label) }
  }

  press_keys(tab, "backspace delete right a c n w i d ?")
  expect tab.count(css("dialog")) == 1
  tab.press("escape")
  expect tab.count(css("dialog")) == 0
  expect saved_library(tab) == saved and tab.is_visible("Knot 1 of 2")
}

test "the list can be worked with a finger on a phone" {
  set_time_limit(120s)
  (width, height) = each((320, 568), (390, 800))
  tab = open_phone(width, height)
  expect not tab.overflows_horizontally(css("html"))
  tab.type("Sample name", "a name that is far too long for its row on a phone")
  tab.tap("Export set")
  settle(tab)
  tab.tap("Include hello")
  tab.type("Budget (bytes)", "3000")

  // A phone's pad of digits may have no Enter.
  for button in ["Thicken all", "Fit to budget", "Download set"] {
    tab.tap(button)
    expect not tab.overflows_horizontally(css(".set-list, .set-rows"))
    settle(tab)
  }

  box = tab.bounding_box(css(".set-list"))
  expect box.x >= 0.0 and box.x + box.width <= F64(width) and box.y + box.height <= F64(height)
  expect tab.downloads()[0].body.size <= 3000 and tab.downloads()[0].text().lines().size == 5
  tab.tap("Close")
  expect tab.count(css("dialog")) == 0
}

test "a tick doesn't erase what another tab did unheard" {
  tab = open_set([bar_named("a"), bar_named("b")])
  theirs = Library { samples: [bar_named("a"), bar_named("renamed")], open: 0 }
  save_elsewhere(tab, theirs, is_heard: false)
  tab.click("Include a")
  expect saved_library(tab).samples.map(it => (it.shown_name(), it.is_ticked)).sorted()
    == [("a", false), ("renamed", true)]
}
