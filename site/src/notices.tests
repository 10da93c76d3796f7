import json
import test_tabs { BrowserTab, css, open_tab, role }
import ./helpers { bar, open_with, saved_library, text_of }
import ./samples/library { Library }
import ./samples/sample { Sample }

with test_tabs

const download = "Download the unreadable text"

fn shelf_text(name: Str) -> Text {
  json.encode(Library { samples: [Sample { name, strokes: [bar()] }], open: 0 })
}

// Texts that break a limit, stop short, or aren't a shelf at all.
fn damaged_texts() -> List<Text> {
  whole = shelf_text("größe \"1\" ✒")
  [
    whole.replace(`"pressure":100`, `"pressure":201`),
    whole.first_bytes(whole.size / 2),
    `{"samples":[],"open":3}`,
    "\u{feff} not\r\na shelf\t\\n\n",
    "",
  ]
}

fn expect_notice(tab: BrowserTab, text: Str, stand_in: Str) {
  expect tab.has_text(role(:alert), "couldn’t be read") and tab.has_text(role(:alert), stand_in)
  tab.click(download)
  file = tab.downloads().last() else panic("nothing was downloaded")
  expect file.name == "unreadable-samples.txt" and file.body == text.bytes
}

test "whatever can't be read is told of, and kept through work and reloads until it's dismissed" {
  set_time_limit(120s)
  is_from_earlier_release = each(false, true)
  tab = open_tab("/")
  for text in damaged_texts() {
    tab.store(
      :unsent,
      "library",
      if is_from_earlier_release { none } else { text },
      is_heard: false,
    )
    if is_from_earlier_release { tab.store(:local, "library", text, is_heard: false) }
    tab.reload()
    expect text_of(tab, ".card-title") == "ampersand|hello|ink|flourish"
    expect_notice(tab, text, "The starter samples")
    tab.press_in(css("#sheet"), "right")
    tab.reload()
    expect saved_library(tab).sample().strokes[0].knots[2].x == 626
    expect_notice(tab, text, "The starter samples")
    tab.click("Dismiss")
    expect not tab.is_visible(download)
    tab.reload()
    expect not tab.is_visible(download)
  }
}

test "so is a text that's damaged while the page is open, whether or not it hears" {
  is_heard = each(false, true)
  tab = open_with([bar()])
  tab.click("Duplicate sample")
  tab.store(:unsent, "library", "junk", is_heard: is_heard)
  if not is_heard { tab.click("Lines") }
  for _ in 0..2 {
    expect text_of(tab, ".card-title") == if is_heard { "test" } else { "test|test 2" }
    expect_notice(tab, "junk", if is_heard { "an earlier release" } else { "Your latest" })
    tab.reload()
  }
}
