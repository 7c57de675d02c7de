import test_tabs { css, open_tab, role }

with test_tabs

test "each tale has a tab" {
  tab = open_tab("/")
  expect tab.count(role(:tab)) == 8
  expect tab.texts(css("h2")) == ["The Dragon at the Wedding"]
  tab.click(role(:tab, "2"))
  expect tab.texts(css("h2")) == ["One Kiss Too Many"]
}
