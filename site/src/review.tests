// Stepping through a finished game.
import test_tabs { css, open_blank_tab, open_tab, role, wait }
import ./pages {
  blotted_lines, go_to_turn, ink, load_game, open_game, position, press_all, quill, scores,
  snapshot, status, storage_key, written_orders, yard_label,
}
import ./rules/samples { overrun, pacing, squandered }

with test_tabs

test "the squandered game is shown as it stood, and going over it touches nothing else" {
  tab = open_game(squandered, opponent: :goose)
  other = open_tab("/")
  (save, finished) = (tab.stored(:local, storage_key), other.screen())
  tab.click("Go over the game")
  expect position(tab) == "Before turn 1"
    and written_orders(tab) == []
    and scores(tab) == ["3", "3"]

  for _ in 0..5 { tab.click("Next turn") }
  expect position(tab) == "Turn 5 of 26" and scores(tab) == ["9", "7"]
  expect ink(tab) == "Ink for 6 revisions" and quill(tab) == "Goose’s quill, 1 turn left"
  expect written_orders(tab)[3] == "White piece, two steps south."
  expect tab.count(css("#record del, .comparison")) == 0

  // The goose was to move then, but mustn't now.
  wait(5s)
  tab.click("Next turn")
  expect written_orders(tab).size == 5 and scores(tab) == ["9", "9"] and yard_label(tab) == ""
  expect ink(tab) == "Ink for 5 revisions" and quill(tab) == "Your quill, 3 turns left"
  expect written_orders(tab)[3] == "Gold piece, three steps south."
  expect tab.has_text(css(".summary"), "The goose rewrote line 4:") and tab.count(role(:tab)) == 0

  go_to_turn(tab, 22)
  expect written_orders(tab).size == 18 and scores(tab) == ["13", "13"]
  expect blotted_lines(tab) == ["13", "14"] and other.screen() == finished

  tab.click("Done")
  expect status(tab) == "The goose wins, 14 to 10." and tab.screen() == finished
  expect tab.stored(:local, storage_key) == save and other.screen() == finished
}

test "each turn looks just as it does in a game that has got no further" {
  set_time_limit(8m)
  tab = open_game(squandered)
  unfinished = open_blank_tab(browser: "unfinished")
  for count in reverse 0..=squandered.size {
    go_to_turn(tab, count)
    load_game(unfinished, squandered[..count])
    if unfinished.is_visible("Skip the replay") { unfinished.click("Skip the replay") }
    expect snapshot(tab) == snapshot(unfinished)
    expect tab.count(css(".grip, .target, #record button, .hopeless, .yard-label")) == 0
  }
}

test "the page says whose each turn was, and what it did" {
  tab = open_game(squandered)
  said = [2, 5, 6].map(number => {
    go_to_turn(tab, number)
    status(tab)
  })

  expect said == [
    "Turn 2 was the goose’s. It wrote “White piece, three steps south” on line 2.",
    "Turn 5 was yours. You wrote “Plum piece, one step east” on line 5, and captured white.",
    "Turn 6 was the goose’s. It rewrote line 4 as “Gold piece, three steps south”, with white saved.",
  ]

  hopeless = open_game(overrun)
  go_to_turn(hopeless, 25)
  expect status(hopeless)
    == "Turn 25 was yours. You wrote “Gray piece, two steps west” on line 19, which was blotted."
}

test "only a finished game can be gone over" {
  expect open_game(pacing(20)).is_visible("Go over the game")
  expect not open_game(pacing(each(0, 18, 19))).is_visible("Go over the game")
}

test "the arrows move one turn at a time, and stop at each end" {
  tab = open_game(squandered)
  tab.click("Go over the game")
  expect tab.is_disabled("Previous turn")
  press_all(tab, "left right right right left")
  expect position(tab) == "Turn 2 of 26" and tab.value("Turn on show") == "2"

  tab.press_in("Turn on show", "right")
  expect position(tab) == "Turn 3 of 26"

  // The button has the focus when it's disabled.
  go_to_turn(tab, 25)
  tab.click("Next turn")
  tab.press("right")
  expect position(tab) == "Turn 26 of 26" and tab.is_disabled("Next turn")
  tab.press("left")
  expect position(tab) == "Turn 25 of 26"
}

test "Escape leaves, wherever the focus is, and the next review starts from the beginning" {
  tab = open_game(squandered)
  go_to_turn(tab, 12)
  tab.press_in(each("Turn on show", "Next turn", "Lines replayed", "II"), "escape")
  expect status(tab) == "The goose wins, 14 to 10." and position(tab) == ""
  tab.click("Go over the game")
  expect position(tab) == "Before turn 1"
}

test "the keys that play do nothing to a game that's being gone over" {
  tab = open_game(squandered)
  go_to_turn(tab, 6)
  before = snapshot(tab)
  tab.focus(css(".prompt"))
  press_all(tab, "q b up enter r o")
  wait(2s)
  expect snapshot(tab) == before and tab.count(css(".suggestion, .yard-label")) == 0
}

test "Two Histories keeps its own arrows, and goes back to the latest revision at each step" {
  tab = open_game(squandered)
  go_to_turn(tab, 13)
  tab.click("I")
  tab.press_in("Lines replayed", "left")
  expect position(tab) == "Turn 13 of 26" and tab.is_visible("After line 4 of 5")
  tab.click("Next turn")
  expect tab.has_text(css(".summary"), "rewrote line 2:") and tab.is_visible("After line 10 of 10")
}

test "a new game, here or in another tab, closes the review" {
  (tab, other) = (open_game(squandered), open_tab("/"))
  go_to_turn(tab, 9)
  starter = each(tab, other)
  starter.click("New game")
  expect not starter.is_visible("This ends the game in progress.")
  starter.click("Begin")
  wait(100ms)
  expect position(tab) == "" and written_orders(tab) == [] and status(tab).starts_with("Your turn.")
}

test "a review outlasts the Rules, and a spell in the background" {
  tab = open_game(squandered)
  go_to_turn(tab, 9)
  tab.click("Rules")
  press_all(tab, "right escape")
  tab.hide()
  wait(1m)
  tab.show()
  expect position(tab) == "Turn 9 of 26"
}

test "the chart has the lead that the scoreboard gives at each turn, and marks revisions and slips" {
  set_time_limit(2m)
  tab = open_game(squandered)
  leads = List.filled_by(27, number => {
    go_to_turn(tab, number)
    [yours, theirs] = scores(tab).filter_map(score => score.to_int()) else panic("two scores")
    yours - theirs
  })

  // The turns are spread over 304 units, and the greatest lead is 44 from the middle.
  reach = leads.map(lead => lead.abs()).max() else 0
  points = List.filled_by(27, number => "{8 + number * 304 / 26},{52 - leads[number] * 44 / reach}")
  go_to_turn(tab, 13)
  wait(1s)
  expect tab.attribute(css(".timeline polyline"), "points") == points.join(" ")
  expect tab.attribute(css(".timeline .cursor"), "d") == "M160 0 V104"

  expect tab.count(css(".revision-mark")) == 6 and tab.count(css(".slip-mark")) == 4
  for (kind, numbers) in [
    ("revision", [6, 12, 17, 22, 23, 24].list()),
    ("slip", [7, 11, 17, 23].list()),
  ] {
    for number in numbers {
      expect tab.name_of(css(".{kind}-mark[transform='translate({points[number]})']"))
        == "Turn {number}: a {kind}"
    }
  }
}

test "the Rules explain going over a game, slips and second tries" {
  tab = open_tab("/")
  tab.click("Rules")
  expect tab.texts(css("dialog h3"))[2..]
    == ["Your opponent", "Going over a game", "The owl’s verdict", "A second try"]
  for words in ["counts pieces too", "a sure win passed up", "Back to the first game"] {
    expect tab.has_text(role(:dialog), words)
  }
}
