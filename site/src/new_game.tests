// Starting another game, from the dialog or from the end of the last.
import test_tabs { css, wait }
import ./pages { named_bird, open_game, status, written_orders }
import ./rules/samples { ambush, before_ambush, pacing }

with test_tabs

test "a new game takes the opponent and yard that were chosen, and keeps them" {
  tab = open_game(ambush)
  tab.click("New game")
  expect tab.is_visible("This ends the game in progress.") and tab.is_checked("The Gosling")
  tab.click("The Old Gander")
  tab.click("The Orchard")
  tab.click("Begin")
  tab.reload()
  expect written_orders(tab) == [] and tab.count(css("#yard .trunk")) == 4
  expect named_bird(tab) == "The Old Gander" and tab.is_visible("How It Goes")
}

test "another game starts with the same bird and yard, unless they're changed" {
  tab = open_game(pacing(20), opponent: :gander, yard: :orchard)
  tab.click("Play again")
  expect written_orders(tab) == [] and tab.count(css("#yard .trunk")) == 4
  expect named_bird(tab) == "The Old Gander"
  tab.click("New game")
  expect tab.is_checked("The Old Gander") and tab.is_checked("The Orchard")
}

test "leaving a dialog changes nothing" {
  tab = open_game(ambush)
  tab.click("New game")
  tab.click("The Orchard")
  tab.click("Not now")
  tab.click("Rules")
  expect tab.is_visible("The Rules")
  tab.press("escape")
  expect not tab.is_visible("The Rules") and written_orders(tab).size == 5
  tab.click("New game")
  expect tab.is_checked("The Rickyard")
}

test "a new game isn't touched by what the goose was doing in the old one" {
  for delay in [0ms, 1s, 3s] {
    tab = open_game(before_ambush)
    wait(delay)
    tab.click("New game")
    tab.click("Begin")
    wait(10s)
    expect written_orders(tab) == [] and status(tab).starts_with("Your turn.")
    tab.close()
  }
}
