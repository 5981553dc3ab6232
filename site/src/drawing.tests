// What is drawn on the yard.
import test_tabs { css, open_tab }
import ./pages { open_game }

with test_tabs

test "the yard starts with six pieces, each on a square of its own side" {
  tab = open_tab("/")
  expect tab.texts(css("#yard .piece")) == ["gray", "blue", "plum", "white", "gold", "red"]
  expect tab.count(css("#yard .plot.scribe")) == 3 and tab.count(css("#yard .plot.goose")) == 3
}

test "a trail shows the latest order, or the one that's being pointed at" {
  tab = open_game(["blue 1 east", "gold 2 south"])
  expect tab.attribute(css("#yard .trail.goose"), "transform") == "translate(350 50) rotate(180)"
  expect tab.attribute(css("#yard .shaft"), "d") == "M0 0 V-166"
  tab.hover("Gray piece, one step east")
  expect tab.attribute(css("#yard .trail"), "transform") == "translate(50 550) rotate(90)"
  expect tab.attribute(css("#yard .shaft"), "d") == "M0 0 V-66"
}

test "the obstacles are drawn where the rules have them" {
  tab = open_tab("/")
  for place in ["150 250", "450 350"] {
    expect tab.count(css("#yard [transform='translate({place})'] .hay")) == 1
  }
}

test "each letter of the compass is on the side that its orders go toward" {
  tab = open_tab("/")
  letters = ["300 -18", "618 300", "300 618", "-18 300"].flat_map(
    place => tab.texts(css("#yard .compass[transform='translate({place})']"))
  )
  expect letters == ["N", "E", "S", "W"]
}
