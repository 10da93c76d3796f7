import json
import test_tabs { css, open_tab, wait }
import ./geometry/vector { Vector }
import ./helpers {
  bar, delete_sample, drag, exported, has_ink, open_with, points_in_file, save_elsewhere,
  saved_library, text_of,
}
import ./outline/reader { paths_in }
import ./pen/editing { shifted }
import ./pen/stroke { Knot, Nib, Stroke }
import ./samples/library { Library }
import ./samples/sample { Sample }

with test_tabs

test "the figures add up over the strokes, and a round dot loses most of its points" {
  // This nib's rim has 60 points.
  dot = Stroke {
    nib: Nib { shape: :oval, width: 40, thickness: 40 },
    knots: [Knot { x: 800, y: 300 }],
  }

  tab = open_with([dot, dot])
  expect tab.has_text(css(".tally"), "points, down from 120")
  expect text_of(tab, "#point-count") == "{points_in_file(exported(tab))}"
    and points_in_file(exported(tab)) < 30
}

test "a plain bar is four points, with no deviation" {
  tab = open_with([bar()])
  file = exported(tab)
  expect text_of(tab, "#point-count") == "4" and points_in_file(file) == 4
  expect text_of(tab, "#deviation") == "0.00 px"
  expect text_of(tab, "#file-size") == "{file.size} bytes"
  expect has_ink(file, 381.0, 196.0) and not has_ink(file, 379.0, 300.0)
  expect tab.downloads()[0].name == "test.svg"
}

test "a file states the exact size of its box" {
  expect exported(open_with([bar()], browser: "bar"))
    .contains(` width="40.2" height="310.2" viewBox="37990 19490 4020 31020" `)
  tab = open_tab("/")
  for (name, size, points, bytes) in [
    ("ampersand", ` width="530.64" height="490.84" `, "88", "1,112 bytes"),
    ("hello", ` width="995.52" height="343.82" `, "200", "2,355 bytes"),
  ] {
    tab.click("Open {name}")
    expect exported(tab).contains(size)
    expect text_of(tab, "#point-count") == points and text_of(tab, "#file-size") == bytes
  }
}

test "the count and the drawing are the file's, at any tolerance and in any style" {
  tab = open_tab("/")
  tab.click(each("Fewest", "Smooth", "Lines"))
  var counts = List<Int>()
  for tolerance in [10, 100, 400] {
    tab.type("Tolerance", "{tolerance}")
    file = exported(tab)
    counts.push(points_in_file(file))
    expect text_of(tab, "#point-count") == points_in_file(file).with_commas()
    expect tab.attribute(css("#sheet .ink"), "d") == paths_in(file)[0]
    deviation = text_of(tab, "#deviation").cut(' ').0.to_float() else panic("it's a number")
    expect F64(tolerance) / 200.0 < deviation <= F64(tolerance) / 100.0
  }

  expect counts[0] > counts[1] > counts[2]
}

test "the sheet draws every path of the file, at the place and size that the file has it" {
  tab = open_with([bar(), shifted(bar(), Vector { x: 200.0, y: 100.0 })])
  paths = paths_in(exported(tab))
  expect tab.count(css("#sheet .ink")) == 2
  for path in paths { expect tab.count(css("#sheet .ink[d='{path}']")) == 1 }

  paper = tab.bounding_box(css(".sheet"))
  scale = 1200.0 / paper.width
  for i, box in tab.bounding_boxes(css("#sheet .ink")) {
    expect ((box.x - paper.x) * scale).is_near(380.0 + 200.0 * F64(i), 0.1)
    expect ((box.y - paper.y) * scale).is_near(195.0 + 100.0 * F64(i), 0.1)
    expect (box.height * scale).is_near(310.0, 0.1)
  }
}

test "Lines exports no curves" {
  tab = open_tab("/")
  expect paths_in(exported(tab))[0].has('c')
  tab.click("Lines")
  expect not paths_in(exported(tab))[0].has('c') and not paths_in(exported(tab))[0].has('q')
}

test "Copy gives the same file as Export" {
  tab = open_with([bar()])
  tab.click("Copy SVG")
  wait(100ms)
  expect tab.copied() == exported(tab)
  expect tab.is_visible("Copied an outline of 4 points.")
}

test "a blank sample has nothing to export" {
  tab = open_with([])
  expect text_of(tab, "#point-count") == "0" and text_of(tab, "#file-size") == "No file yet"
  expect tab.is_disabled("Export SVG") and tab.is_disabled("Copy SVG")
}

test "a change can be undone and redone, and outlasts a reload" {
  tab = open_tab("/")
  first = text_of(tab, "#point-count")
  expect tab.is_disabled("Undo")
  tab.type("Tolerance", "300")
  second = text_of(tab, "#point-count")
  tab.click("Undo")
  expect text_of(tab, "#point-count") == first
    and first != second
    and tab.value("Tolerance") == "25"
  tab.click("Redo")
  tab.reload()
  expect text_of(tab, "#point-count") == second
}

test "a second tab's change arrives, and Undo can't erase it" {
  (first, second) = (open_tab("/"), open_tab("/"))
  first.click("Lines")
  wait(100ms)
  second.type("Tolerance", "300")
  wait(100ms)
  expect first.value("Tolerance") == "300" and first.is_disabled("Undo")
  expect second.attribute("Lines", "aria-pressed") == "true"
  expect exported(first) == exported(second)
}

test "a tab stays on its sample when another tab adds or deletes one before it" {
  (first, second) = (open_tab("/"), open_tab("/"))
  first.click("Open hello")
  wait(100ms)
  if each(false, true) { delete_sample(second) } else { second.click("Duplicate sample") }
  wait(100ms)
  expect first.texts(css(".card-title")) == second.texts(css(".card-title"))
  expect first.value("Sample name") == "hello"
}

test "a tab that slept through another's work doesn't erase it" {
  tab = open_with([bar()])
  newer = saved_library(tab).added(Sample { name: "new", strokes: [bar()] })
  save_elsewhere(tab, newer, is_heard: false)
  tab.click(each("Open test", "Lines"))
  expect saved_library(tab).samples.has(newer.sample())
  expect tab.is_visible("Open new") and tab.value("Sample name") == "test"
}

test "a save puts her samples back if the storage was wiped or damaged unheard" {
  tab = open_with([bar()])
  tab.click("Duplicate sample")
  text = each(none, some("junk"))
  tab.store(:unsent, "library", text, is_heard: false)
  if each(false, true) { tab.store(:local, "library", text, is_heard: false) }
  tab.click("Duplicate sample")
  expect text_of(tab, ".card-title") == "test|test 2|test 2 2"
  expect saved_library(tab).samples.size == 3
}

test "work that can't be saved stays on the page, and is saved once there's room" {
  tab = open_with([bar()])
  tab.set_storage_full(true)
  tab.click("Duplicate sample")
  tab.type("Width", "60")
  tab.type("Width", "80")
  expect text_of(tab, ".card-title") == "test|test 2" and saved_library(tab).samples.size == 1
  expect tab.is_visible("Your changes couldn't be saved on this device.")
  tab.set_storage_full(false)
  tab.click("Lines")
  expect saved_library(tab).samples.map(sample => Int(sample.strokes[0].nib.width)) == [40, 80]
  expect tab.is_enabled("Undo")
}

test "work is kept where it outlasts a crash, and what was saved in :local is carried over" {
  tab = open_tab("/")
  earlier = Library { samples: [Sample { name: "earlier", strokes: [bar()] }], open: 0 }
  tab.store(:local, "library", json.encode(earlier))
  tab.reload()
  tab.click("Duplicate sample")
  expect json.try_decode<Library>(tab.stored(:unsent, "library") else "")?.samples.size == 2
  tab.reload()
  expect text_of(tab, ".card-title") == "earlier|earlier 2"
}

test "damaged storage gives the starters" {
  tab = open_tab("/")
  tab.store(each(:local, :unsent), "library", `{"samples":[],"open":3}`)
  tab.reload()
  expect tab.count(css("#sheet .ink")) == 1
}

test "the page says so when a saved knot has a pressure of 201" {
  tab = open_with([bar()])
  tab.type("Pressure", "200")
  tab.click("Lines")
  saved = tab.stored(:unsent, "library") else panic("it's saved")
  tab.store(:unsent, "library", saved.replace(`"pressure":200`, `"pressure":201`))
  tab.reload()
  expect tab.has_text(css("body"), "couldn’t be read")
}

test "the page fits a phone" {
  tab = open_tab("/")
  tab.resize(360, 740)
  expect not tab.overflows_horizontally(css("html"))
}

test "random use never breaks the page, or the count" {
  set_time_limit(120s)
  tab = open_tab("/")
  tab.run_random_steps(60)
  tab.reload()
  tab.click("New sample")
  drag(tab, (300.0, 300.0), (500.0, 400.0))
  expect text_of(tab, "#point-count") == "{points_in_file(exported(tab))}"
}
