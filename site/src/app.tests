import test_tabs { css, open_tab }

test "each starter is drawn" with test_tabs {
  tab = open_tab("/")
  expect tab.count(css("svg")) == 4
}
