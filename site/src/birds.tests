// The bird that answers for the goose, and what the margin says of its search.
import test_tabs { wait }
import ./pages { click_all, nameplate, open_game, save_game, until_mid_search, written_orders }
import ./rules/opponent { Opponent }
import ./rules/samples { pacing }

with test_tabs

test "the page plays the bird that was chosen" {
  // Each bird has one best turn here, whatever breaks its ties, and no two agree.
  (bird, line, answer) = each(
    (Opponent.gosling, 3, "Gold piece, three steps south."),
    (Opponent.goose, 1, "Gold piece, three steps south."),
    (Opponent.gander, 3, "White piece, two steps south."),
  )
  tab = open_game(["plum 1 east", "white 1 west"], opponent: bird)
  tab.click("Gray piece")
  tab.click("Gray piece, one step east")
  wait(1s)
  expect written_orders(tab).size == max(3, line + 1) and written_orders(tab)[line] == answer
}

test "the goose says how many orders and revisions it weighed" {
  // Red, gold and white have 3, 5 and 4 orders at the start.
  tab = open_game(pacing(1))
  wait(1s)
  expect nameplate(tab) == "The Gosling last weighed 12 orders."
  tab.close()

  // It's the same position again, and lines 2 and 4 could each have been any other order.
  later = open_game(pacing(5))
  wait(1s)
  expect nameplate(later) == "The Gosling last weighed 12 orders and 26 revisions."
}

test "a new bird isn't credited with the old one's search" {
  tab = open_game(pacing(1))
  wait(1s)
  expect nameplate(tab) == "The Gosling last weighed 12 orders."
  click_all(tab, ["New game", "The Goose", "Begin"])
  expect nameplate(tab) == "The Goose. Expects your reply, but can’t resist a quill."
}

test "a turn that was thought out for one game is never played in another" {
  // The gosling's answer is legal in the second game too, but the gander has a better one.
  turns = ["plum 1 east", "white 1 west", "gray 1 east"]
  tab = open_game(turns)
  wait(until_mid_search)
  expect written_orders(tab).size == 3
  save_game(tab, turns, opponent: :gander)
  wait(2s)
  expect written_orders(tab)[3..] == ["White piece, two steps south."]
}
