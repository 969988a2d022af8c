import test_tabs { css, open_tab }

with test_tabs

test "a first visit shows an example house with something to mend" {
  tab = open_tab("/")
  expect tab.texts(css(".verdict h2")) == ["The power runs out Saturday at 9:55 PM"]
}
