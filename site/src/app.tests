import test_tabs { css, open_tab, wait }

with test_tabs

test "the first town has three terraces, and water only at the top" {
  tab = open_tab("/")
  wait(1s)
  expect tab.texts(css(".sign .name")) == ["Quay", "Market", "Gardens"]
  expect tab.texts(css(".gauge")) == ["0/4", "6/8"]
  expect tab.texts(css(".wheel")) == ["A", "B"] and tab.count(css(".car")) == 4
  expect tab.texts(css(".rider")) == ["3", "1", "3", "3"]
}
