import test_tabs { css, open_tab }
import ./helpers { bar, drag, exported, open_with, points_in_file, text_of }

with test_tabs

test "damaged storage gives the starters" {
  tab = open_tab("/")
  tab.store(each(:local, :unsent), "library", `{"samples":[],"open":3}`)
  tab.reload()
  expect tab.count(css("#sheet .ink")) == 1
}

test "the page says so when a saved knot has a pressure of 201" {
  tab = open_with([bar()])
  tab.type("Pressure", "200")
  tab.click("Lines")
  saved = tab.stored(:unsent, "library") else panic("it's saved")
  tab.store(:unsent, "library", saved.replace(`"pressure":200`, `"pressure":201`))
  tab.reload()
  expect tab.has_text(css("body"), "couldn’t be read")
}

test "the page fits a phone" {
  tab = open_tab("/")
  tab.resize(360, 740)
  expect not tab.overflows_horizontally(css("html"))
}

test "random use never breaks the page, or the count" {
  set_time_limit(120s)
  tab = open_tab("/")
  tab.run_random_steps(60)
  tab.reload()
  tab.click("New sample")
  drag(tab, (300.0, 300.0), (500.0, 400.0))
  expect text_of(tab, "#point-count") == "{points_in_file(exported(tab))}"
}
