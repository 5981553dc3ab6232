// Taking turns, from the first order to the result.
import test_tabs { becomes_true, css, open_tab, wait }
import ./pages {
  blotted_lines, click_all, give, holdings, named_bird, open_game, place_of, quill, remark, scores,
  status, written_orders,
}
import ./rules/samples { ambush, pacing, rout, squandered }

with test_tabs

test "an order is written down, moves its piece, and is answered by the goose" {
  tab = open_tab("/")
  tab.click("Blue piece")
  expect tab.texts(css(".target")) == ["1", "2", "3", "1", "1"]
  tab.hover("Blue piece, two steps north")
  expect tab.texts(css("#record .next .order")) == ["Blue piece, two steps north…"]

  tab.click("Blue piece, two steps north")
  expect written_orders(tab) == ["Blue piece, two steps north."]
  expect holdings(tab) == [".g.g.g", "......", "......", "..s...", "..s...", "s.s.s."]
  expect place_of(tab, "blue") == (2, 3)
  expect tab.count(css(".target, .grip")) == 0

  wait(1s)
  expect tab.count(css("#record .entry.goose")) == 1 and tab.is_visible("18 lines left")
  expect tab.attribute("Blue piece", "aria-pressed") == "true"
}

test "a capture takes the piece off the yard, and is noted" {
  tab = open_game(["blue 1 east", "gold 3 south"])
  tab.click("Blue piece")
  tab.click(css(".target.capture"))
  expect place_of(tab, "gold") is none and place_of(tab, "blue") == (3, 3)
  expect tab.texts(css("#record .note span")) == ["captures gold"]
}

test "a blotted order stays in the record, with its reason" {
  tab = open_game(ambush)
  expect blotted_lines(tab) == ["5"] and written_orders(tab)[4] == "Blue piece, three steps north."
  expect tab.texts(css("#record .note span")) == ["captures blue", "was captured"]
  expect holdings(tab) == [".ggg.g", "..g...", "..g...", "..g...", "s.s...", "s.s.s."]
}

test "the scoreboard counts squares, ink and the turns left of the quill's loan" {
  tab = open_tab("/")
  expect scores(tab) == ["3", "3"] and quill(tab) == "Goose’s quill, 3 turns left"
  tab.click("Gray piece, three steps north")
  expect scores(tab) == ["6", "3"] and status(tab) == "The goose is thinking…"
  wait(1s)
  expect quill(tab) == "Goose’s quill, 2 turns left" and status(tab).starts_with("Your turn.")

  revised = open_game(pacing(3) + ["2: gold 2 south"])
  expect scores(revised) == ["4", "5"] and quill(revised) == "Your quill, 3 turns left"
  expect revised.name_of(css(".drops")) == "Ink for 5 revisions"
  expect revised.count(css(".drops .spent")) == 1
}

test "the twentieth line ends the game, and the side with more squares wins" {
  expect status(open_game(pacing(20))) == "It’s a draw, at 4 each."
  expect status(open_game(pacing(19) + ["gold 2 south"])) == "The goose wins, 6 to 4."

  tab = open_game(pacing(18) + ["blue 3 north", "white 1 north"])
  expect status(tab) == "You win, 7 to 4." and quill(tab) == "The record is sealed"
  expect tab.count(css(".target, .grip")) == 0
  tab.click("Play again")
  expect written_orders(tab) == [] and scores(tab) == ["3", "3"]
  expect named_bird(tab) == "The Gosling"
}

test "a scribe with no pieces left fills the line with a blotted order" {
  tab = open_game(rout)
  expect status(tab).starts_with("No order of yours is possible.")
  tab.click("Write a hopeless order")
  expect blotted_lines(tab) == ["9"] and not tab.is_visible("Write a hopeless order")
  expect written_orders(tab)[8] == "Gray piece, one step north."
}

test "each turn begins with what the goose did, and warns of a last chance" {
  expect status(open_game(ambush)) == "Your turn. The goose rewrote line 2."
  expect status(open_game(pacing(8))) == "Your turn. The goose wrote “White piece, one step north.”"
  expect status(open_game(pacing(10))).ends_with("south.” Use the quill now, or it goes back.")
  expect status(open_game(pacing(3) + ["2: white 2 south"] + pacing(16)))
    .ends_with("The next line ends the game.")
}

test "the scribe isn't urged to use the goose's quill, or one that has no ink" {
  gooses = open_game(pacing(4))
  expect quill(gooses) == "Goose’s quill, 1 turn left"
  expect status(gooses) == "Your turn. The goose wrote “White piece, one step north.”"

  // After six revisions, nine more lines bring the scribe's loan to its last turn.
  quarrel = [2, 1, 2].flat_map(steps => ["2: white {steps} south", "1: gray {steps} north"])
  turns = pacing(3) + quarrel.map(words => words[..]) + pacing(12)[3..]
  dry = open_game(turns)
  expect quill(dry) == "The ink has run dry" and not dry.is_visible("Take up the quill")
  expect status(dry) == "Your turn. The goose wrote “White piece, one step north.”"
}

test "the goose's remark and the warning about a new game follow the game from start to end" {
  (count, said, is_in_progress) = each(
    (
      0,
      "Do write it all down, scribe. I’ll just hold on to this quill. It was mine to begin with.",
      false,
    ),
    (22, "You remember it differently? How sad. It’s in writing.", true),
    (26, "History is written by the geese.", false),
  )
  tab = open_game(squandered[..count], opponent: :goose)
  expect remark(tab) == said
  expect if count == 0 {
    status(tab) == "Your turn. Pick one of your pieces, and then a numbered square."
  }

  tab.click("New game")
  expect tab.is_visible("This ends the game in progress.") == is_in_progress
}

test "the example in README.md runs as shown, on a first visit or in a new game with any seed" {
  tab = open_tab("/")
  for _ in 0..each(0..4) {
    click_all(tab, ["New game", "The Goose", "The Rickyard", "Begin"])
  }

  for way in ["two steps north", "one step north"] {
    give(tab, "Blue", way)
    wait(1s)
  }

  expect written_orders(tab) == [
    "Blue piece, two steps north.",
    "White piece, three steps south.",
    "Blue piece, one step north.",
    "Gold piece, three steps south.",
  ]

  give(tab, "Blue", "three steps east")
  wait(5s)
  expect status(tab) == "Your turn. The goose rewrote line 4."
  expect written_orders(tab)[3] == "Gold piece, two steps south." and blotted_lines(tab) == ["5"]
  expect tab.texts(css("#record .blotted .note")) == ["gold blocks it"]
  expect scores(tab) == ["6", "8"] and quill(tab) == "Your quill, 3 turns left"

  click_all(tab, ["Revise line 3", "Blue piece, three steps north"])
  expect tab.texts(css(".target[aria-pressed=true]")) == ["+7"]
  tab.click("Rewrite history")
  expect becomes_true(5s, () => status(tab) == "The goose is thinking…")
  expect tab.texts(css("#record .returned .line-number")) == ["5"] and blotted_lines(tab) == []
  expect scores(tab) == ["11", "6"] and quill(tab) == "Goose’s quill, 3 turns left"
}
