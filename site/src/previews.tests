// A turn can't be taken back, so it has to be the one that the page was showing.
import test_tabs { css, open_tab }
import ./pages { ambush, open_game, status, written_orders }

with test_tabs

test "a revision isn't made while another square is being previewed" {
  tab = open_game(ambush)
  for key in ["q", "right", "enter", "left"] { tab.press(key) }
  expect status(tab).starts_with("Blue piece, one step west. You’d hold 5")

  is_by_key = each(true, false)
  if is_by_key { tab.press("r") } else { tab.click("Rewrite history") }
  expect status(tab).starts_with("Blue piece, one step east. You’d hold 8")
  if is_by_key { tab.press("r") } else { tab.click("Rewrite history") }
  expect status(tab).starts_with("You rewrite line 1! It now reads “Blue piece, one step east”")
}

test "Enter doesn't write one order while the pointer is previewing another" {
  tab = open_tab("/")
  tab.press("up")
  tab.hover("Gray piece, three steps north")
  expect tab.texts(css("#record .next .order")) == ["Gray piece, three steps north…"]

  tab.press("enter")
  expect written_orders(tab) == []
  expect tab.texts(css("#record .next .order")) == ["Gray piece, one step north…"]
  tab.press("enter")
  expect written_orders(tab) == ["Gray piece, one step north."]
}
