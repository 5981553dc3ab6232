import test_tabs { css, open_tab }

test "the yard starts with six pieces, each on a square of its own side" with test_tabs {
  tab = open_tab("/")
  expect tab.texts(css("#yard .piece")) == ["gray", "blue", "plum", "white", "gold", "red"]
  expect tab.count(css("#yard .plot.scribe")) == 3 and tab.count(css("#yard .plot.goose")) == 3
}
