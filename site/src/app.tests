import test_tabs { css, open_tab }

test "every dog and ewe has a portrait" with test_tabs {
  expect open_tab("/").count(css(".portrait")) == 12
}
