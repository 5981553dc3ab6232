import test_tabs { becomes_true, css, wait }
import ./pages {
  blotted_lines, give, holdings, open_game, place_of, quill, scores, status, storage_key,
  todays_scores, written_orders, yard_label,
}
import ./rules/samples { ambush, before_ambush, pacing, squandered }

with test_tabs

test "the quill is offered only for the scribe's own lines, while the scribe has it" {
  tab = open_game(ambush)
  expect tab.texts(css("#record li:has(button) .line-number")) == ["1", "3", "5"]
  expect tab.is_visible("Take up the quill")

  without = open_game(pacing(4))
  expect without.count(css("#record button")) == 0 and not without.is_visible("Take up the quill")
}

test "a draft winds the yard back, and prices each square by the whole replay" {
  tab = open_game(ambush)
  tab.click("Revise line 3")
  expect tab.is_visible("The yard before line 3") and place_of(tab, "blue") == (2, 3)
  expect holdings(tab) == [".ggg.g", "......", "......", "..s...", "..s...", "s.s.s."]

  // The line already says one step north, which isn't offered. Gray can go two or three north,
  // or up to three east now that blue has left.
  expect tab.texts(css(".target")) == ["+1", "+2", "0", "0", "+1"]
  expect tab.is_disabled("Rewrite history")
}

test "a draft's scoreboard has today's score too, whichever square is chosen" {
  tab = open_game(ambush)
  expect todays_scores(tab) == []
  tab.click("Revise line 3")
  expect scores(tab) == ["5", "4"] and todays_scores(tab) == ["today 5", "today 7"]
  tab.click("Earlier line")
  tab.click("Blue piece, one step east")
  expect scores(tab) == ["3", "3"] and todays_scores(tab) == ["today 5", "today 7"]
  tab.click("Cancel")
  expect scores(tab) == ["5", "7"] and todays_scores(tab) == []
}

test "a blotted order returns when a revision makes it possible again" {
  tab = open_game(ambush)
  tab.click("Take up the quill")
  tab.click("Blue piece, one step east")
  expect status(tab)
    == "Blue piece, one step east. You’d hold 8 to the goose’s 7, with 1 line restored, blue saved."
  expect blotted_lines(tab) == [] and quill(tab) == "Your quill, 3 turns left"

  tab.click("Rewrite history")
  tab.click("Skip the replay")
  expect written_orders(tab)[0] == "Blue piece, one step east."
  expect tab.texts(css("#record del"))
    == ["Blue piece, two steps north.", "Gold piece, one step south."]
  expect tab.texts(css("#record .returned .line-number")) == ["5"]
  expect holdings(tab) == [".ggg.g", "..g...", "..gs..", "..gs..", "s..s..", "s.sss."]
  expect scores(tab) == ["8", "7"] and quill(tab) == "Goose’s quill, 3 turns left"
  expect tab.is_visible("15 lines left")
}

test "a draft that's canceled leaves everything as it was" {
  tab = open_game(ambush)
  before = (written_orders(tab), blotted_lines(tab), holdings(tab), quill(tab))
  tab.click("Take up the quill")
  tab.click("Blue piece, one step east")
  tab.click("Cancel")
  wait(5s)
  expect (written_orders(tab), blotted_lines(tab), holdings(tab), quill(tab)) == before
}

test "pointing at another square previews it, and doesn't change the choice" {
  tab = open_game(ambush)
  tab.click("Take up the quill")
  tab.click("Blue piece, one step east")
  tab.hover("Blue piece, one step west")
  expect written_orders(tab)[0] == "Blue piece, one step west."
  tab.click("Rewrite history")
  expect written_orders(tab)[0] == "Blue piece, one step east."
}

test "moving to another line or piece forgets the order that was chosen" {
  tab = open_game(ambush)
  tab.click("Take up the quill")
  expect tab.is_disabled("Earlier line")
  tab.click("Blue piece, one step east")
  tab.click("Plum piece")
  expect tab.is_disabled("Rewrite history")

  tab.click("Plum piece, one step east")
  tab.click("Later line")
  expect tab.is_visible("The yard before line 3") and tab.is_disabled("Rewrite history")
  tab.click("Later line")
  expect tab.is_visible("The yard before line 5") and tab.is_disabled("Later line")
  tab.click("Earlier line")
  expect tab.is_visible("The yard before line 3")
}

test "a draft is dropped when another tab takes the turn" {
  (first, second) = (open_game(ambush), open_game(ambush))
  first.click("Take up the quill")
  first.click("Blue piece, one step east")
  second.click("Gray piece, one step north")
  wait(2s)
  expect status(first).starts_with("Your turn.") and written_orders(first) == written_orders(second)
}

test "the goose's revision is replayed a line at a time, and the blot lands when its line comes" {
  tab = open_game(before_ambush)
  expect becomes_true(2s, () => status(tab).starts_with("The goose rewrites line 2!"))
  expect tab.is_visible("Back to line 2") and scores(tab) == ["5", "3"]
  expect tab.count(css(".target, .grip, #record button")) == 0

  expect becomes_true(3s, () => tab.is_visible("Replaying line 4"))
  expect scores(tab) == ["5", "7"] and blotted_lines(tab) == []
  expect becomes_true(1s, () => tab.is_visible("Replaying line 5"))
  expect blotted_lines(tab) == ["5"]

  wait(1s)
  expect status(tab).starts_with("Your turn.") and quill(tab) == "Your quill, 3 turns left"
  expect holdings(tab) == [".ggg.g", "..g...", "..g...", "..g...", "..s...", "s.s.ss"]
}

test "a revision that's interrupted by a reload has still been made" {
  tab = open_game(ambush)
  tab.click("Take up the quill")
  tab.click("Blue piece, one step east")
  tab.click("Rewrite history")
  wait(2s)
  tab.reload()
  expect tab.is_visible("Back to line 1")
  tab.click("Skip the replay")
  expect scores(tab) == ["8", "7"] and status(tab) == "The goose is thinking…"
}

test "a replay stops when another tab starts a new game" {
  tab = open_game(before_ambush)
  expect becomes_true(4s, () => tab.is_visible("Replaying line 3"))
  tab.store(:local, storage_key, "\{}")
  wait(2s)
  expect written_orders(tab) == [] and status(tab).starts_with("Your turn.")
}

test "a revision that would lose ground is marked as a loss" {
  // Gray's three steps north are worth three squares, and any shorter order is worth fewer.
  tab = open_game(["gray 3 north", "white 1 south", "blue 1 north", "2: white 2 south"])
  tab.click("Take up the quill")
  expect status(tab).starts_with("Line 1 says “Gray piece, three steps north.”")
  expect tab.texts(css(".target.loss")) == ["−2", "−1", "−2"]
    and tab.count(css(".target.gain")) == 0
  tab.click("Later line")
  expect tab.texts(css(".target.gain")) == ["+1", "+2"]
}

test "a line that's been rewritten twice shows what it last said" {
  tab = open_game(ambush + ["1: blue 1 east", "2: red 1 west"])
  expect tab.texts(css("#record del"))
    == ["Blue piece, two steps north.", "Gold piece, one step west."]
}

test "a draft marks the captures that were possible at its own line" {
  tab = open_game(ambush)
  tab.click("Revise line 3")
  tab.click("Blue piece")
  expect tab.name_of(css(".target.capture")) == "Blue piece, three steps north"
}

test "a blotted line that's rewritten loses its blot before the replay reaches it" {
  tab = open_game(ambush)
  tab.click("Revise line 5")
  expect blotted_lines(tab) == ["5"]
  tab.click("Gray piece, one step north")
  tab.click("Rewrite history")
  expect tab.is_visible("Back to line 5") and blotted_lines(tab) == []
}

test "a replay runs to its end behind the Rules, which stay open" {
  tab = open_game(squandered[..4], opponent: :goose)
  give(tab, "Plum", "one step east")
  expect becomes_true(2s, () => yard_label(tab) == "Back to line 4")
  tab.click("Rules")
  wait(5s)
  expect tab.is_visible("The Rules") and yard_label(tab) == ""

  tab.click("Back to the yard")
  expect status(tab) == "Your turn. The goose rewrote line 4." and scores(tab) == ["9", "9"]
}
