// The same game, open in several tabs at once.
import test_tabs { open_blank_tab, wait }
import ./pages { pacing, save_game, written_orders }

with test_tabs

test "tabs that answer for the goose at the same moment write the same order" {
  // Gold and white can each go three steps south, which is a tie. Tabs in different browsers stand
  // for those that haven't yet heard of each other's saves.
  tabs = List.filled_by(6, number => open_blank_tab(browser: "browser {number}"))
  for tab in tabs {
    save_game(tab, pacing(1))
    tab.visit("/")
  }

  wait(1s)
  answers = tabs.map(tab => written_orders(tab)[1])
  expect answers == List.filled(6, answers[0])
}
