import test_tabs { css, open_tab }

test "the page opens on a polder with two outlets" with test_tabs {
  expect open_tab("/").count(css(".outlet-pin")) == 2
}
