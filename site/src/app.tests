import test_tabs { open_tab }
import ./helpers { drag, exported, points_in_file, text_of }

with test_tabs

test "random use never breaks the page, or the count" {
  set_time_limit(120s)
  tab = open_tab("/")
  tab.run_random_steps(60)
  tab.reload()
  tab.click("New sample")
  drag(tab, (300.0, 300.0), (500.0, 400.0))
  expect text_of(tab, "#point-count") == "{points_in_file(exported(tab))}"
}
