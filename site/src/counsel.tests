import test_tabs { css, wait }
import ./pages { hopeless_order, open_game, scores, written_orders }
import ./rules/samples { ambush, pacing, rout }

with test_tabs

test "the owl finds a capture, and showing it doesn't play it" {
  tab = open_game(["blue 1 east", "gold 3 south"])
  tab.click("Ask the owl")
  wait(1s)
  expect tab.texts(css(".counsel p")) == ["The Owl weighed 11 orders, and the goose’s replies."]
  expect tab.texts(css(".suggestion > *"))
    == ["Write (wisest)", "you 6, goose 5", "Blue piece, two steps north"]

  tab.click(css(".suggestion"))
  expect written_orders(tab).size == 2 and tab.is_focused("Blue piece, two steps north")
  tab.press("enter")
  expect written_orders(tab).size == 3 and tab.count(css(".counsel")) == 0
}

test "the owl weighs the goose's reply, and looks no further" {
  // Three steps east would take the most squares now. Looking three turns ahead, plum goes west.
  tab = open_game(["blue 3 north", "gold 3 south"])
  tab.click("Ask the owl")
  wait(1s)
  expect tab.texts(css(".suggestion i")) == ["Blue piece, two steps east"]
}

test "the owl's revision opens as a draft that comes out as promised" {
  tab = open_game(ambush)
  tab.click("Ask the owl")
  wait(1s)
  expect tab.count(css(".suggestion")) == 2 and tab.count(css(".favored")) == 1
  promised = tab.texts(css(".suggestion small"))[1]

  tab.click(css(".suggestion:last-child"))
  expect tab.texts(css("#new .tally")) == [promised]
  tab.click("Rewrite history")
  tab.click("Skip the replay")
  [yours, theirs] = scores(tab) else panic("there are two scores")
  expect "you {yours}, goose {theirs}" == promised
}

test "the owl calls just the better of its order and its revision the wisest" {
  // Blue could have captured gold at line 3, before gold captured it.
  tab = open_game(ambush)
  tab.click("Ask the owl")
  wait(1s)
  expect tab.texts(css(".suggestion .kind")) == ["Write", "Rewrite line 3 (wisest)"]
  expect tab.texts(css(".favored > *"))[1..] == ["you 8, goose 3", "Blue piece, three steps north"]

  quiet = open_game(pacing(6))
  quiet.click("Ask the owl")
  wait(1s)
  expect quiet.texts(css(".favored .kind")) == ["Write (wisest)"]
  expect quiet.count(css(".suggestion")) == 2
}

test "the owl offers a hopeless order beside its revision, and leaves the scribe to write it" {
  tab = open_game(rout)
  tab.click("Ask the owl")
  wait(1s)
  expect tab.texts(css(".suggestion .kind")) == ["Write", "Rewrite line 1 (wisest)"]
  expect tab.texts(css(".suggestion small"))[0] == "you 5, goose 12"
  [offered, rewrite] = tab.texts(css(".suggestion i")) else panic("there are two suggestions")
  expect rewrite == "Blue piece, two steps north" and hopeless_order(tab) != "{offered}."

  record = written_orders(tab)
  tab.click(css(".favored"))
  expect tab.is_visible("Rewrite history")
  tab.click(css(".suggestion:not(.favored)"))
  expect not tab.is_visible("Rewrite history") and written_orders(tab) == record
  expect hopeless_order(tab) == "{offered}."
  tab.click("Write a hopeless order")
  expect written_orders(tab) == record + ["{offered}."]
}

test "without the quill, the owl's hopeless order is the wisest" {
  tab = open_game(rout + ["gray 1 north", "red 1 south", "gray 1 north", "red 1 north"])
  if each(true, false) { tab.click("Ask the owl") } else { tab.press("o") }
  wait(1s)
  expect tab.texts(css(".suggestion :is(.kind, small)")) == ["Write (wisest)", "you 5, goose 13"]
}

test "the owl's new order is written as a new line, even if a draft was open" {
  tab = open_game(ambush)
  tab.click("Ask the owl")
  wait(1s)
  tab.click(css(".suggestion:last-child"))
  tab.click(css(".suggestion:not(.favored)"))
  tab.press("enter")
  expect written_orders(tab)[5..] == ["Gray piece, three steps north."]
  expect written_orders(tab)[2] == "Gray piece, one step north."
}

test "counsel that arrives after the scribe has moved is never shown" {
  tab = open_game(ambush)
  tab.click("Ask the owl")
  tab.click("Gray piece, one step north")
  always(() => tab.count(css(".counsel")) == 0, () => wait(2s))
}
