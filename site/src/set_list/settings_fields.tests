import test_tabs { BrowserTab, css, open_tab, wait }
import ../helpers { bar_named, exported, open_shelf, save_elsewhere, saved_library, text_of }
import ./steps {
  downloaded, obstacles, open_list, open_set, rows, set_budget, set_x_height, settle, total,
}

with test_tabs

fn fields(tab: BrowserTab) -> (Text, Text) {
  (tab.value("x-height (px)"), tab.value("Budget (bytes)"))
}

test "a file that's just its budget downloads, and one that's a byte over doesn't" {
  tab = open_set([bar_named("bar")])
  expect fields(tab) == ("10", "")
  set_budget(tab, "212")
  expect downloaded(tab).size == 212
  set_budget(tab, "211")
  expect tab.is_disabled("Download set") and obstacles(tab) == "The file is 1 byte over budget."
  set_budget(tab, "")
  expect downloaded(tab).size == 212
}

test "anything else is refused, and the old value is kept" {
  tab = open_set([bar_named("bar")])
  set_budget(tab, "211")
  saved = tab.stored(:unsent, "set")
  for typed in ["0", "2.5", "10000000", "many"] {
    set_budget(tab, typed)
    expect fields(tab) == ("10", "211") and tab.stored(:unsent, "set") == saved
    expect text_of(tab, "#set-refusal") == "A budget is a whole number from 1 to 9,999,999."
  }

  for typed in ["5", "25", "7.5", ""] {
    set_x_height(tab, typed)
    expect fields(tab) == ("10", "211") and tab.stored(:unsent, "set") == saved
    expect text_of(tab, "#set-refusal") == "An x-height is a whole number from 6 to 24."
  }

  set_x_height(tab, "6")
  expect fields(tab) == ("6", "211") and text_of(tab, "#set-refusal") == ""
}

test "the set's x-height scales the file, and leaves the samples and their own exports alone" {
  var low = bar_named("low")
  (low.strokes[0].knots[0].y, low.strokes[0].knots[1].y) = (500, 600)
  tab = open_shelf([bar_named("bar"), low])
  own = exported(tab)
  open_list(tab)
  set_x_height(tab, "7")
  file = downloaded(tab)
  expect file.size == 375
    and file.lines()[1].contains(` width="2.01" height="15.51" data-baseline="13.26">`)
  expect file.lines()[2].contains(` width="2.01" height="5.51" data-baseline="-1.75">`)

  tab.click("Close")
  expect exported(tab) == own and saved_library(tab).samples == [bar_named("bar"), low]
  expect tab.is_disabled("Undo")
}

test "hairlines are judged at the set's x-height, and the budget and ticks outlast a reload" {
  tab = open_tab("/")
  open_list(tab)
  set_x_height(tab, "24")
  expect rows(tab).all(row => row.ends_with(" 0")) and total(tab) == "502 points, 6,140 bytes"
  set_x_height(tab, "10")
  tab.click("Include hello")
  set_budget(tab, "3,800")
  tab.reload()
  open_list(tab)
  expect fields(tab) == ("10", "3800") and not tab.is_checked("Include hello")
  expect total(tab) == "302 points, 3,800 bytes" and downloaded(tab).size == 3800
}

test "the settings and the ticks follow another tab" {
  (first, second) = (open_set([bar_named("a"), bar_named("b")]), open_tab("/"))
  open_list(second)
  set_x_height(first, "7")
  set_budget(second, "300")
  second.click("Include a")
  wait(100ms)
  for tab in [first, second] {
    expect fields(tab) == ("7", "300") and not tab.is_checked("Include a")
    expect total(tab) == "4 points, 210 bytes"
  }
}

test "a tab that slept through another's change doesn't download the old set" {
  tab = open_set([bar_named("bar")])
  changes_budget = each(false, true)
  if changes_budget {
    tab.store(:unsent, "set", `{"budget":211}`, is_heard: false)
  } else {
    var newer = saved_library(tab)
    newer.samples[0].strokes[0].nib.width = 80
    save_elsewhere(tab, newer, is_heard: false)
  }

  tab.click("Download set")
  expect tab.downloads().is_empty()
  expect tab.is_visible("Another tab has changed the set, so it wasn’t downloaded.")
  settle(tab)
  if changes_budget {
    expect obstacles(tab) == "The file is 1 byte over budget."
  } else {
    expect downloaded(tab).contains(`viewBox="35990 19490 8020 31020"`)
  }
}

test "a set that can't be saved still downloads as it's shown" {
  tab = open_set([bar_named("a"), bar_named("b")])
  tab.set_storage_full(true)
  tab.click("Include a")
  set_x_height(tab, "7")
  expect downloaded(tab).contains(` height="15.51" `) and total(tab) == "4 points, 210 bytes"
}

test "the list says when its saved settings can't be read" {
  tab = open_shelf([bar_named("bar")])
  tab.store(:unsent, "set", `{"budget":0}`)
  tab.reload()
  open_list(tab)
  expect tab.has_text(css(".set-list .alert"), "couldn’t be read") and fields(tab) == ("10", "")
  set_budget(tab, "300")
  expect tab.count(css(".set-list .alert")) == 0
}

test "the figures are for the latest x-height, however soon it's changed again" {
  tab = open_tab("/")
  open_list(tab)
  pause = each(0ms, 6ms)
  for typed in ["24", "6", "10"] {
    tab.type("x-height (px)", typed)
    tab.press("enter")
    wait(pause)
  }

  settle(tab)
  expect rows(tab).map(row => row.words().list()[3]) == ["7", "15", "4", "13"]
  expect downloaded(tab).size == 6137
}
