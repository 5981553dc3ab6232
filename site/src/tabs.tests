// The same game, open in several tabs at once.
import test_tabs { BrowserTab, becomes_true, css, open_blank_tab, open_tab, wait }
import ./pages {
  ambush, before_ambush, open_game, pacing, save_game, saved_turns, status, storage_key,
  written_orders,
}

with test_tabs

test "tabs that answer for the goose at the same moment write the same order" {
  // Gold and white can each go three steps south, which is a tie. Tabs in different browsers stand
  // for those that haven't yet heard of each other's saves.
  tabs = List.filled_by(6, number => open_blank_tab(browser: "browser {number}"))
  for tab in tabs {
    save_game(tab, pacing(1))
    tab.visit("/")
  }

  wait(1s)
  answers = tabs.map(tab => written_orders(tab)[1])
  expect answers == List.filled(6, answers[0])
}

test "the goose breaks its ties differently from one game to another" {
  tab = open_tab("/")
  var answers = Set<Text>()
  for _ in 0..12 {
    for choice in ["New game", "The Gosling", "Begin", "Gray piece, one step north"] {
      tab.click(choice)
    }

    wait(1s)
    answers.add(written_orders(tab)[1])
  }

  expect answers.size == 2
  expect answers.has("Gold piece, three steps south.")
    and answers.has("White piece, three steps south.")
}

test "a tab in the background doesn't cut a replay short" {
  (playing, idle) = (open_game(ambush), open_game(ambush))
  idle.hide()
  for key in ["q", "right", "enter", "r"] { playing.press(key) }
  expect becomes_true(5s, () => playing.is_visible("Replaying line 5"))
}

// Each thing that a tab says in the next while, under the yard and on it, without repeats.
fn commentary(tab: BrowserTab) -> List<Text> {
  var said = List<Text>()
  for _ in 0..60 {
    wait(250ms)
    now = "{tab.texts(css(".date")).join("")} {status(tab)}"
    if said.last() != now { said.push(now) }
  }

  said
}

test "a round looks the same in every tab as it does in a tab that's alone" {
  set_time_limit(2m)

  // Each side writes or revises in one of these rounds.
  (turns, keys) = each(
    (pacing(2), "up enter"),
    (before_ambush[..4].list(), "b up up up enter"),
    (ambush, "q right enter r"),
    (pacing(8), "q ] up up enter r"),
  )
  alone = open_game(turns)
  for key in keys.words() { alone.press(key) }
  expected = commentary(alone)
  alone.close()

  tabs = [open_game(turns), open_game(turns)]
  (playing, watched) = (tabs[each(0, 1)], tabs[each(0, 1)])
  for key in keys.words() { playing.press(key) }
  expect commentary(watched) == expected
}

// Rewrites line 1 of the ambush as "Blue piece, one step east".
fn rewrite_ambush() -> BrowserTab {
  tab = open_game(ambush)
  for key in ["q", "right", "enter", "r"] { tab.press(key) }
  tab
}

test "a tab that's opened during a replay doesn't cut it short" {
  first = rewrite_ambush()
  wait(250ms)
  second = open_tab("/")
  expect first.is_visible("Back to line 1")
  for line in 1..=5 {
    expect becomes_true(2s, () => first.is_visible("Replaying line {line}"))
    expect saved_turns(second).size == ambush.size + 1
  }

  wait(10s)
  expect saved_turns(second).size == ambush.size + 2
  expect status(first).starts_with("Your turn.") and written_orders(second) == written_orders(first)
}

test "the goose gives the same answer if the tab that was replaying is closed" {
  alone = rewrite_ambush()
  wait(15s)
  expected = (saved_turns(alone), written_orders(alone))
  alone.close()

  first = rewrite_ambush()
  wait(250ms)
  second = open_tab("/")
  wait(each(250ms, 2s))
  first.close()
  wait(15s)
  expect (saved_turns(second), written_orders(second)) == expected
}

test "a revision for a game that has moved on unheard is neither made nor replayed" {
  tab = open_game(ambush)
  for key in ["q", "right", "enter"] { tab.press(key) }
  tab.store(:local, storage_key, "\{}", is_heard: false)
  tab.press("r")
  expect written_orders(tab) == [] and status(tab).starts_with("Your turn.")
  expect tab.count(css(".date")) == 0
}
