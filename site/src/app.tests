import test_tabs { css, open_tab, wait }

test "the page opens with the first puzzle's three pieces" with test_tabs {
  expect open_tab("/").count(css(".piece")) == 3
}
