import json
import test_tabs { BrowserTab, css, open_tab, role, wait }
import ../helpers { bar, open_with, press_sheet_keys, saved_library, text_of }
import ../samples/library { Library }
import ../samples/sample { Sample }

with test_tabs

const download = "Download the unreadable text"

fn shelf_text(name: Str) -> Text {
  json.encode(Library { samples: [Sample { name, strokes: [bar()] }], open: 0 })
}

// Texts that break a limit, stop short, or aren't a shelf at all.
fn damaged_texts() -> List<Text> {
  whole = shelf_text("größe \"1\" ✒")
  [
    whole.replace(`"pressure":100`, `"pressure":201`),
    whole.first_bytes(whole.size / 2),
    `{"samples":[],"open":3}`,
    "\u{feff} not\r\na shelf\t\\n\n",
    "",
  ]
}

fn expect_notice(tab: BrowserTab, text: Str, stand_in: Str) {
  expect tab.has_text(role(:alert), "couldn’t be read") and tab.has_text(role(:alert), stand_in)
  tab.click(download)
  file = tab.downloads().last() else panic("nothing was downloaded")
  expect file.name == "unreadable-samples.txt" and file.body == text.bytes
}

test "whatever can't be read is told of, and kept through work and reloads until it's dismissed" {
  set_time_limit(120s)
  is_from_earlier_release = each(false, true)
  tab = open_tab("/")
  for text in damaged_texts() {
    tab.store(
      :unsent,
      "library",
      if is_from_earlier_release { none } else { text },
      is_heard: false,
    )
    if is_from_earlier_release { tab.store(:local, "library", text, is_heard: false) }
    tab.reload()
    expect text_of(tab, ".card-title") == "ampersand|hello|ink|flourish"
    expect tab.count(css("#sheet .ink")) == 1
    expect_notice(tab, text, "The starter samples")
    press_sheet_keys(tab, "right")
    tab.reload()
    expect saved_library(tab).sample().strokes[0].knots[2].x == 626
    expect_notice(tab, text, "The starter samples")
    tab.click("Dismiss")
    expect not tab.is_visible(download)
    tab.reload()
    expect not tab.is_visible(download)
  }
}

test "so is a text that's damaged while the page is open, whether or not it hears" {
  is_heard = each(false, true)
  tab = open_with([bar()])
  tab.click("Duplicate sample")
  tab.store(:unsent, "library", "junk", is_heard: is_heard)
  if is_heard { expect_notice(tab, "junk", "Your latest") }
  tab.click("Lines")
  for _ in 0..2 {
    expect text_of(tab, ".card-title") == "test|test 2"
    expect_notice(tab, "junk", "Your latest")
    tab.reload()
  }
}

test "each tab says which samples it's showing, until one of them saves its own" {
  first = open_with([bar()])
  first.click("Duplicate sample")
  first.store(:unsent, "library", "junk")
  second = open_tab("/")
  expect text_of(first, ".card-title") == "test|test 2" and text_of(second, ".card-title") == "test"
  expect_notice(first, "junk", "Your latest")
  expect_notice(second, "junk", "an earlier release")
  first.click("Lines")
  wait(100ms)
  expect text_of(second, ".card-title") == "test|test 2"
  expect_notice(second, "junk", "Your latest")
}

test "storage that's empty or sound gets no notice" {
  tab = if each(false, true) { open_with([bar()]) } else { open_tab("/") }
  for _ in 0..2 {
    expect not tab.is_visible(download)
    tab.click("Lines")
    tab.reload()
  }

  tab.store(:unsent, "library", none)
  expect not tab.is_visible(download) and tab.stored_keys(:unsent).is_empty()
}

test "a notice that's dismissed before any work stays away, until the damage comes again" {
  tab = open_tab("/")
  tab.store(:unsent, "library", "junk")
  tab.click("Dismiss")
  for style in ["Lines", "Smooth"] {
    tab.reload()
    expect not tab.is_visible(download)
    tab.click(style)
  }

  tab.store(:unsent, "library", "junk")
  expect_notice(tab, "junk", "Your latest")
}

test "a second text doesn't push out the first, and every tab shows the same notices" {
  (first, second) = (open_tab("/"), open_tab("/"))
  first.store(:unsent, "library", "older")
  second.click("Lines")
  first.store(:unsent, "library", "newer")
  second.click("Smooth")
  wait(100ms)
  expect first.count(role(:alert)) == 2
  first.click(css(".unreadable:first-child .ghost"))
  wait(100ms)
  for tab in [first, second] { expect_notice(tab, "older", "Your latest") }
}

test "a text that the last release saved over without a word is told of" {
  tab = open_with([bar()])
  tab.click("Lines")
  tab.store(each(:local, :unsent), "library.unread", "junk", is_heard: false)
  for _ in 0..2 {
    tab.reload()
    expect_notice(tab, "junk", "Your latest")
  }
}

test "the text isn't lost when there's no room to copy it" {
  tab = open_tab("/")
  tab.store(:unsent, "library", "junk", is_heard: false)
  tab.set_storage_full(true)
  tab.reload()
  expect_notice(tab, "junk", "The starter samples")
  tab.click("Lines")
  tab.set_storage_full(false)
  if each(false, true) { tab.click("Smooth") }
  tab.reload()
  expect_notice(tab, "junk", "in its place")
}

test "a handle is the same size on the screen, whether or not a notice takes room from the sheet" {
  tab = open_with([bar()])
  tab.resize(1400, 500)
  wait(100ms)
  size = tab.bounding_box(css(".knot.selected")).width
  tab.store(:unsent, "library", "junk")
  wait(100ms)
  expect tab.is_visible(download)
  expect tab.bounding_box(css(".knot.selected")).width.is_near(size, 0.01)
}
