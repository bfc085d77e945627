import test_tabs { css, open_tab }

test "the first tower is drawn from the top down" with test_tabs {
  tab = open_tab("/")
  expect tab.texts(css(".storey h2")) == ["Teal", "Coral", "Lobby"]
}
