import test_tabs { css, open_tab }

with test_tabs

test "a quilt begins with four ancestors, each with one treasured letter" {
  tab = open_tab("/")
  expect tab.texts(css(".patch")) == ["SPICE", "HEART", "LEMON", "YARN"]
  expect tab.texts(css(".patch .treasured")) == ["C", "H", "M", "Y"]
  expect tab.count(css(".loose")) == 4
}
