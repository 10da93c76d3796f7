// A sample's label in its files and in the set. Its field is tested in stage/text_fields.tests.
import json
import test_tabs { css, open_tab, wait }
import ./helpers {
  bar_named, exported, open_bar, open_shelf, save_elsewhere, saved_library, text_of, wait_for_cards,
}
import ./outline/reader { title_in }
import ./samples/library { Library }
import ./samples/sample { Sample }
import ./set_list/steps {
  downloaded, obstacles, open_list, open_set, report, rows, run, set_budget, total,
}

with test_tabs

const bar_path = `<path d="M42000,19500l0,31000l-4000,0l0,-31000z"/>`

test "a label is the title of the bar's file and of its symbol, less the spaces at its ends" {
  tab = open_bar()
  expect tab.value("Label") == "" and text_of(tab, "#file-size") == "180 bytes"
  typed = each("tall bar", "  tall bar ")
  tab.type("Label", typed)
  expect tab.value("Label") == typed and text_of(tab, "#file-size") == "204 bytes"
  file = exported(tab)
  expect tab.downloads()[0].name == "bar.svg"
    and file.split('\n').list() == [
      `<svg xmlns="http://www.w3.org/2000/svg" width="40.2" height="310.2" viewBox="37990 19490 4020 31020" fill="currentColor">`,
      "<title>tall bar</title>",
      bar_path,
      "</svg>",
      "",
    ]

  tab.click("Copy SVG")
  wait(100ms)
  expect tab.copied() == file
  open_list(tab)
  expect rows(tab) == ["bar 4 187 0"] and total(tab) == "4 points, 235 bytes"
  expect downloaded(tab).lines()[1]
    == `<symbol id="pen-bar" viewBox="37990 19490 4020 31020" width="2.87" height="22.16" `
      + `data-baseline="18.94"><title>tall bar</title>`
      + "{bar_path}</symbol>"
}

test "a label of only spaces gives no title" {
  tab = open_bar()
  plain = exported(tab)
  tab.type("Label", "   ")
  expect exported(tab) == plain and plain.size == 180 and text_of(tab, "#file-size") == "180 bytes"
  open_list(tab)
  expect downloaded(tab).size == 212
}

test "a duplicate has its original's label, which it can change alone, and a new sample has none" {
  tab = open_bar()
  tab.type("Label", "tall bar")
  tab.click("Duplicate sample")
  expect tab.value("Sample name") == "bar 2" and tab.value("Label") == "tall bar"
  open_list(tab)
  expect rows(tab) == ["bar 4 187 0", "bar 2 4 189 0"] and downloaded(tab).size == 424
  tab.click("Close")
  tab.type("Label", "")
  open_list(tab)
  expect downloaded(tab).size == 401
  tab.click(css(".set-name button", text: "bar"))
  tab.click("New sample")
  expect saved_library(tab).samples.map(sample => sample.label) == ["tall bar", "", ""]
}

test "the starters that an earlier release saved have no labels, and each keeps its own" {
  tab = open_tab("/")
  earlier = json.encode(Library()).replace(`,"label":""`, "")
  expect not earlier.contains("label")
  tab.store(each(:local, :unsent), "library", earlier)
  tab.reload()
  for name in ["flourish", "ink", "hello", "ampersand"] {
    tab.click("Open {name}")
    expect tab.value("Label") == ""
  }

  open_list(tab)
  expect downloaded(tab).size == 6137
  tab.click("Close")
  tab.type("Label", "and")
  expect exported(tab).size == 1131
  open_list(tab)
  expect rows(tab)[0] == "ampersand 88 1,117 7" and downloaded(tab).size == 6155
  tab.click(css(".set-name button", text: "hello"))
  expect tab.value("Label") == "" and exported(tab).size == 2355
}

test "a label isn't drawn, and a sample with no name doesn't go by it" {
  tab = open_shelf([bar_named("")])
  tab.type("Label", "spoken")
  wait_for_cards(tab)
  expect exported(tab).contains("spoken") and tab.downloads()[0].name == "untitled.svg"
  open_list(tab)
  expect text_of(tab, ".card-title") == "untitled" and downloaded(tab).contains("pen-untitled")
  expect not tab.has_text(css("body"), "spoken") and tab.count(css("svg title")) == 0
}

test "markup and commas in a label are read back, and the figures shown are still the files'" {
  tab = open_bar()
  label = `1,2 & <path d="é"/> 😀`
  tab.type("Label", label)
  file = exported(tab)
  expect title_in(file) == label and text_of(tab, "#file-size") == "{file.size} bytes"
  expect text_of(tab, "#point-count") == "4" and file.bytes.count(byte => byte == ',') == 4
  open_list(tab)
  expect title_in(downloaded(tab)) == label
}

test "a label counts against the budget, and Thicken all and Fit keep it" {
  set_time_limit(120s)
  labelled = Library().samples.map(sample => Sample { ..sample, label: "a, b" })
  tab = open_set(labelled)
  run(tab, "Thicken all")

  // With no labels, the file would just fit this at the step of 1 px. Each title is 23 bytes.
  set_budget(tab, "4639")
  expect obstacles(tab) == "The file is 1,712 bytes over budget."
  run(tab, "Fit to budget")
  expect report(tab) == "Fit changed 4 samples." and downloaded(tab).size == 4310 + 4 * 23
  expect saved_library(tab).samples.all(sample => sample.label == "a, b")
}

test "a tab that slept through a new label doesn't download the set without it" {
  tab = open_set([bar_named("bar")])
  theirs = Library { samples: [Sample { ..bar_named("bar"), label: "tall bar" }], open: 0 }
  save_elsewhere(tab, theirs, is_heard: false)
  tab.click("Download set")
  expect tab.downloads().is_empty()
  expect title_in(downloaded(tab)) == "tall bar"
}
