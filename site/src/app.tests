import test_tabs { css, open_tab }

test "the first trouble shows what the crew lacks" with test_tabs {
  expect open_tab("/").texts(css(".bubble.crew")) == ["What do you mean, we have no shovel?"]
}
