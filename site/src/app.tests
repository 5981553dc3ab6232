import test_tabs { css, open_tab, wait }
import ./pages {
  blotted_lines, click_all, go_to_turn, holdings, named_bird, nameplate, open_game, place_of, quill,
  save_game, scores, status, storage_key, until_mid_search, written_orders,
}
import ./rules/opponent { Opponent }
import ./rules/samples { ambush, before_ambush, pacing, rout, squandered }

with test_tabs

test "the yard starts with six pieces, each on a square of its own side" {
  tab = open_tab("/")
  expect tab.texts(css("#yard .piece")) == ["gray", "blue", "plum", "white", "gold", "red"]
  expect tab.count(css("#yard .plot.scribe")) == 3 and tab.count(css("#yard .plot.goose")) == 3
}

test "an order is written down, moves its piece, and is answered by the goose" {
  tab = open_tab("/")
  tab.click("Blue piece")
  expect tab.texts(css(".target")) == ["1", "2", "3", "1", "1"]
  tab.hover("Blue piece, two steps north")
  expect tab.texts(css("#record .next .order")) == ["Blue piece, two steps north…"]

  tab.click("Blue piece, two steps north")
  expect written_orders(tab) == ["Blue piece, two steps north."]
  expect holdings(tab) == [".g.g.g", "......", "......", "..s...", "..s...", "s.s.s."]
  expect place_of(tab, "blue") == (2, 3)
  expect tab.count(css(".target, .grip")) == 0

  wait(1s)
  expect tab.count(css("#record .entry.goose")) == 1 and tab.is_visible("18 lines left")
  expect tab.attribute("Blue piece", "aria-pressed") == "true"
}

test "a capture takes the piece off the yard, and is noted" {
  tab = open_game(["blue 1 east", "gold 3 south"])
  tab.click("Blue piece")
  tab.click(css(".target.capture"))
  expect place_of(tab, "gold") is none and place_of(tab, "blue") == (3, 3)
  expect tab.texts(css("#record .note span")) == ["captures gold"]
}

test "a blotted order stays in the record, with its reason" {
  tab = open_game(ambush)
  expect blotted_lines(tab) == ["5"] and written_orders(tab)[4] == "Blue piece, three steps north."
  expect tab.texts(css("#record .note span")) == ["captures blue", "was captured"]
  expect holdings(tab) == [".ggg.g", "..g...", "..g...", "..g...", "s.s...", "s.s.s."]
}

test "a blot covers no word of the record" {
  tab = open_game(rout + ["gray 1 north", "red 1 south"])
  tab.resize(each(340, 390, 800, 1280, 2400), each(600, 1400))
  wait(1s)
  blot = tab.bounding_box(css("#record .blot"))
  wordings = tab.bounding_boxes(css("#record :is(.line-number, .wording, .note)"))
  expect blot.width > 24.0 and not wordings.any(box => box.overlaps(blot))
}

test "a reload in the middle of the goose's turn loses nothing" {
  tab = open_tab("/")
  tab.click("Gray piece, three steps north")
  tab.reload()
  wait(1s)
  expect written_orders(tab).size == 2
    and written_orders(tab)[0] == "Gray piece, three steps north."
}

test "two tabs share one game, and the goose answers only once" {
  (first, second) = (open_tab("/"), open_tab("/"))
  first.click("Gray piece, three steps north")
  wait(5s)
  expect written_orders(first).size == 2 and written_orders(second) == written_orders(first)
}

test "a damaged save starts a fresh game" {
  tab = open_game(["gray 3 north", "gold 1 south"])
  tab.store(
    :local,
    storage_key,
    `{"turns":[{"write":{"piece":"gray","steps":1,"direction":"west"}}]}`,
  )
  tab.reload()
  tab.click("Gray piece, one step north")
  expect written_orders(tab) == ["Gray piece, one step north."]
}

test "the game goes on when it can't be saved" {
  tab = open_tab("/")
  tab.set_storage_full(true)
  tab.click("Gray piece, three steps north")
  wait(1s)
  expect written_orders(tab).size == 2
}

test "the scoreboard counts squares, ink and the turns left of the quill's loan" {
  tab = open_tab("/")
  expect scores(tab) == ["3", "3"] and quill(tab) == "Goose’s quill, 3 turns left"
  tab.click("Gray piece, three steps north")
  expect scores(tab) == ["6", "3"] and status(tab) == "The goose is thinking…"
  wait(1s)
  expect quill(tab) == "Goose’s quill, 2 turns left" and status(tab).starts_with("Your turn.")

  revised = open_game(pacing(3) + ["2: gold 2 south"])
  expect scores(revised) == ["4", "5"] and quill(revised) == "Your quill, 3 turns left"
  expect revised.name_of(css(".drops")) == "Ink for 5 revisions"
  expect revised.count(css(".drops .spent")) == 1
}

test "the twentieth line ends the game, and the side with more squares wins" {
  expect status(open_game(pacing(20))) == "It’s a draw, at 4 each."
  expect status(open_game(pacing(19) + ["gold 2 south"])) == "The goose wins, 6 to 4."

  tab = open_game(pacing(18) + ["blue 3 north", "white 1 north"])
  expect status(tab) == "You win, 7 to 4." and quill(tab) == "The record is sealed"
  expect tab.count(css(".target, .grip")) == 0
  tab.click("Play again")
  expect written_orders(tab) == [] and scores(tab) == ["3", "3"]
  expect named_bird(tab) == "The Gosling"
}

test "a scribe with no pieces left fills the line with a blotted order" {
  tab = open_game(rout)
  expect status(tab).starts_with("No order of yours is possible.")
  tab.click("Write a hopeless order")
  expect blotted_lines(tab) == ["9"] and not tab.is_visible("Write a hopeless order")
  expect written_orders(tab)[8] == "Gray piece, one step north."
}

test "the goose says how many orders and revisions it weighed" {
  // Red, gold and white have 3, 5 and 4 orders at the start.
  tab = open_game(pacing(1))
  wait(1s)
  expect nameplate(tab) == "The Gosling last weighed 12 orders."
  tab.close()

  // It's the same position again, and lines 2 and 4 could each have been any other order.
  later = open_game(pacing(5))
  wait(1s)
  expect nameplate(later) == "The Gosling last weighed 12 orders and 26 revisions."
}

test "a new game takes the opponent and yard that were chosen, and keeps them" {
  tab = open_game(ambush)
  tab.click("New game")
  expect tab.is_visible("This ends the game in progress.") and tab.is_checked("The Gosling")
  tab.click("The Old Gander")
  tab.click("The Orchard")
  tab.click("Begin")
  tab.reload()
  expect written_orders(tab) == [] and tab.count(css("#yard .trunk")) == 4
  expect named_bird(tab) == "The Old Gander" and tab.is_visible("How It Goes")
}

test "the page plays the bird that was chosen" {
  // Each bird has one best turn here, whatever breaks its ties, and no two agree.
  (bird, line, answer) = each(
    (Opponent.gosling, 3, "Gold piece, three steps south."),
    (Opponent.goose, 1, "Gold piece, three steps south."),
    (Opponent.gander, 3, "White piece, two steps south."),
  )
  tab = open_game(["plum 1 east", "white 1 west"], opponent: bird)
  tab.click("Gray piece")
  tab.click("Gray piece, one step east")
  wait(1s)
  expect written_orders(tab).size == max(3, line + 1) and written_orders(tab)[line] == answer
}

test "another game starts with the same bird and yard, unless they're changed" {
  tab = open_game(pacing(20), opponent: :gander, yard: :orchard)
  tab.click("Play again")
  expect written_orders(tab) == [] and tab.count(css("#yard .trunk")) == 4
  expect named_bird(tab) == "The Old Gander"
  tab.click("New game")
  expect tab.is_checked("The Old Gander") and tab.is_checked("The Orchard")
}

test "a new bird isn't credited with the old one's search" {
  tab = open_game(pacing(1))
  wait(1s)
  expect nameplate(tab) == "The Gosling last weighed 12 orders."
  click_all(tab, ["New game", "The Goose", "Begin"])
  expect nameplate(tab) == "The Goose. Expects your reply, but can’t resist a quill."
}

test "a turn that was thought out for one game is never played in another" {
  // The gosling's answer is legal in the second game too, but the gander has a better one.
  turns = ["plum 1 east", "white 1 west", "gray 1 east"]
  tab = open_game(turns)
  wait(until_mid_search)
  expect written_orders(tab).size == 3
  save_game(tab, turns, opponent: :gander)
  wait(2s)
  expect written_orders(tab)[3..] == ["White piece, two steps south."]
}

test "leaving a dialog changes nothing" {
  tab = open_game(ambush)
  tab.click("New game")
  tab.click("The Orchard")
  tab.click("Not now")
  tab.click("Rules")
  expect tab.is_visible("The Rules")
  tab.press("escape")
  expect not tab.is_visible("The Rules") and written_orders(tab).size == 5
  tab.click("New game")
  expect tab.is_checked("The Rickyard")
}

test "a new game isn't touched by what the goose was doing in the old one" {
  for delay in [0ms, 1s, 3s] {
    tab = open_game(before_ambush)
    wait(delay)
    tab.click("New game")
    tab.click("Begin")
    wait(10s)
    expect written_orders(tab) == [] and status(tab).starts_with("Your turn.")
    tab.close()
  }
}

test "the page fits a phone, a tablet and a laptop" {
  tab = open_game(ambush)
  tab.click("Take up the quill")
  for width in [340, 390, 800, 1160] {
    tab.resize(width, 800)
    expect not tab.overflows_horizontally(css("html"))
      and not tab.overflows_horizontally(css("#record"))
  }
}

test "so does a game that's being gone over" {
  tab = open_game(squandered)
  go_to_turn(tab, 23)
  wait(1s)
  for width in [340, 390, 800, 1160] {
    tab.resize(width, 800)
    expect not tab.overflows_horizontally(css("html, .stepper, .stepper button, .slip"))
  }
}

test "each button lies over the square that it stands for" {
  tab = open_tab("/")
  for width in [390, 1280] {
    tab.resize(width, 800)
    plot = tab.bounding_box(css("#yard .plot[transform='translate(50 250)'] rect"))
    button = tab.bounding_box("Gray piece, three steps north")
    expect (plot.x - button.x).abs() < 3.0 and (plot.y - button.y).abs() < 3.0
    expect (plot.width - button.width).abs() < 5.0
  }
}

test "each turn begins with what the goose did, and warns of a last chance" {
  expect status(open_game(ambush)) == "Your turn. The goose rewrote line 2."
  expect status(open_game(pacing(8))) == "Your turn. The goose wrote “White piece, one step north.”"
  expect status(open_game(pacing(10))).ends_with("south.” Use the quill now, or it goes back.")
  expect status(open_game(pacing(3) + ["2: white 2 south"] + pacing(16)))
    .ends_with("The next line ends the game.")
}

test "the scribe isn't urged to use the goose's quill, or one that has no ink" {
  gooses = open_game(pacing(4))
  expect quill(gooses) == "Goose’s quill, 1 turn left"
  expect status(gooses) == "Your turn. The goose wrote “White piece, one step north.”"

  // After six revisions, nine more lines bring the scribe's loan to its last turn.
  quarrel = [2, 1, 2].flat_map(steps => ["2: white {steps} south", "1: gray {steps} north"])
  turns = pacing(3) + quarrel.map(words => words[..]) + pacing(12)[3..]
  dry = open_game(turns)
  expect quill(dry) == "The ink has run dry" and not dry.is_visible("Take up the quill")
  expect status(dry) == "Your turn. The goose wrote “White piece, one step north.”"
}

test "a trail shows the latest order, or the one that's being pointed at" {
  tab = open_game(["blue 1 east", "gold 2 south"])
  expect tab.attribute(css("#yard .trail.goose"), "transform") == "translate(350 50) rotate(180)"
  expect tab.attribute(css("#yard .shaft"), "d") == "M0 0 V-166"
  tab.hover("Gray piece, one step east")
  expect tab.attribute(css("#yard .trail"), "transform") == "translate(50 550) rotate(90)"
  expect tab.attribute(css("#yard .shaft"), "d") == "M0 0 V-66"
}

test "the obstacles are drawn where the rules have them" {
  tab = open_tab("/")
  for place in ["150 250", "450 350"] {
    expect tab.count(css("#yard [transform='translate({place})'] .hay")) == 1
  }
}

test "each letter of the compass is on the side that its orders go toward" {
  tab = open_tab("/")
  letters = ["300 -18", "618 300", "300 618", "-18 300"].flat_map(
    place => tab.texts(css("#yard .compass[transform='translate({place})']"))
  )
  expect letters == ["N", "E", "S", "W"]
}
