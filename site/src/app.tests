// The page as a whole.
import test_tabs { BrowserTab, open_tab }
import ./helpers { drag, exported, points_in_file, text_of }

with test_tabs

fn figures(tab: BrowserTab) -> Text { text_of(tab, "#point-count, #file-size") }

test "README.md's example gives its figures and its file" {
  tab = open_tab("/")
  tab.click("New sample")
  tab.press("i")
  expect figures(tab) == "6|202 bytes"
  tab.press("a")
  for _ in 0..6 { tab.press("shift+right") }
  expect figures(tab) == "15|305 bytes" and tab.value("Thickness") == "4"
  expect text_of(tab, "#verdict") == "1 hairline under 0.5 px, down to 0.34 px"
  tab.click("Thicken")
  expect text_of(tab, "#verdict") == "No hairlines at this size." and tab.value("Thickness") == "7"
  tab.type("Tolerance", "100")
  expect figures(tab) == "9|244 bytes" and text_of(tab, "#deviation") == "0.91 px"
  expect tab.value("Sample name") == "sample"
  tab.type("Sample name", "bracket")
  tab.type("Label", "closing bracket")
  expect figures(tab) == "9|275 bytes"
  expect exported(tab).lines() == [
    `<svg xmlns="http://www.w3.org/2000/svg" width="90.84" height="164.28" viewBox="58479 26786 9084 16428" fill="currentColor">`,
    "<title>closing bracket</title>",
    `<path d="M61110,26796q12910,7419 -41,15085l-2179,1323l-401,-573l3911,-2696q5614,-5954 -3510,-10731l-401,-573z"/>`,
    "</svg>",
  ]

  expect tab.downloads()[0].name == "bracket.svg"
}

test "random use never breaks the page, or the count" {
  set_time_limit(120s)
  tab = open_tab("/")
  tab.run_random_steps(60)
  tab.reload()
  tab.click("New sample")
  drag(tab, (300.0, 300.0), (500.0, 400.0))
  expect text_of(tab, "#point-count") == "{points_in_file(exported(tab))}"
}
