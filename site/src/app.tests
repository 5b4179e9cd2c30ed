import test_tabs { css, open_tab }

with test_tabs

test "a first visit shows the sample's mountain, with mist round it" {
  tab = open_tab("/")
  expect tab.count(css(".terrace")) == 5
  expect tab.count(css(".mist")) > 100
}
