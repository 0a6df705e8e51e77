import test_tabs { css, open_tab }

test "the truck carries what takes room, and not what the crew knows" with test_tabs {
  expect open_tab("/").count(css(".at-camel .truck [data-thing]")) == 4
}
