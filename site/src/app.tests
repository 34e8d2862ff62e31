import test_tabs { css, open_tab }

with test_tabs

test "Dry Creek is drawn as two pieces of land, with a ravine between them" {
  tab = open_tab("/")
  expect tab.count(css(".earth")) == 2 and tab.count(css(".ravine")) == 1
  expect tab.texts(css(".post")) == ["20", "40", "80", "100"]
}
