import test_tabs { open_tab, wait }
import ./pages { open_game, press_all, status, written_orders }
import ./rules/samples { ambush, pacing }

with test_tabs

test "an order can be aimed and written from the keyboard" {
  tab = open_tab("/")
  press_all(tab, "b up up up up")
  expect tab.is_focused("Blue piece, one step north")
  press_all(tab, "down up enter")
  expect written_orders(tab) == ["Blue piece, two steps north."]
}

test "a revision can be drafted, canceled and made from the keyboard" {
  tab = open_game(ambush)
  press_all(tab, "q ] ] [")
  expect tab.is_visible("The yard before line 3")
  press_all(tab, "r escape")
  expect status(tab).starts_with("Your turn.")

  press_all(tab, "q right enter r")
  expect status(tab).starts_with("You rewrite line 1!")
  press_all(tab, "escape")
  expect written_orders(tab)[0] == "Blue piece, one step east."
    and status(tab) == "The goose is thinking…"
}

test "keys do nothing on the goose's turn, or behind a dialog" {
  tab = open_game(pacing(1))
  press_all(tab, "q o up enter r")
  expect written_orders(tab).size == 1
  wait(1s)
  tab.click("Rules")
  press_all(tab, "up enter")
  expect written_orders(tab).size == 2
}

test "the arrows move the slider while it has the focus" {
  tab = open_game(ambush)
  tab.press_in("Lines replayed", "left")
  tab.press("left")
  tab.press("right")
  expect tab.is_visible("After line 4 of 5") and tab.is_focused("Lines replayed")
}
