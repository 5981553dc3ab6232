import test_tabs { BrowserTab, css, role, wait }
import ./pages { holdings, open_game, save_game }
import ./rules/samples { ambush, squandered }

with test_tabs

fn tallies(tab: BrowserTab) -> List<Text> { tab.texts(css(".tally")) }
fn summary(tab: BrowserTab) -> Text { tab.texts(css(".summary")).join("") }

test "the old and new histories are drawn together, with their differences outlined" {
  tab = open_game(ambush)
  expect summary(tab) == "The goose rewrote line 2: 1 line blotted, blue captured."
  expect tallies(tab) == ["you 9, goose 7", "you 5, goose 7"]
  expect holdings(tab, within: "#old")
    == [".gsg.g", "..sg..", "..sg..", "..sg..", "s.sg..", "s.s.s."]
  expect holdings(tab, within: "#new") == holdings(tab)
  expect tab.count(css("#old .outline")) == 8 and tab.count(css("#new .outline")) == 8
  expect tab.texts(css(".pair .line"))
    == ["Blue piece, three steps north", "Blue piece, three steps north (was captured)"]
}

test "the slider steps through both histories, and leaves the yard in the present" {
  tab = open_game(ambush)
  present = holdings(tab)
  tab.type("Lines replayed", "2")
  expect tab.is_visible("After line 2 of 5")
    and tallies(tab) == ["you 5, goose 4", "you 5, goose 4"]
  expect tab.texts(css(".pair .line"))
    == ["Gold piece, one step south", "Gold piece, one step west"]
  expect tab.count(css("#new .outline")) == 2 and holdings(tab) == present

  tab.type("Lines replayed", "0")
  expect tab.is_visible("Before line 1") and tab.count(css(".outline")) == 0
}

test "the chart plots the scribe's lead after each line" {
  // The leads are 0, 2, 1, 2, -1, 2 in the old history, and end in -2, -2 in the new. A lead of 6
  // is 44 units above the middle, which is at 52.
  tab = open_game(ambush)
  expect tab.attribute(css("polyline.old"), "points") == "8,52 68,38 129,45 190,38 251,59 312,38"
  expect tab.attribute(css("polyline.new"), "points") == "8,52 68,38 129,45 190,38 251,66 312,66"
  tab.type("Lines replayed", "4")
  expect tab.attribute(css("circle.old"), "cy") == "59"
    and tab.attribute(css("circle.new"), "cx") == "251"
}

test "a draft is compared with the record as it stands, and earlier revisions can be looked up" {
  tab = open_game(ambush)
  tab.type("Lines replayed", "1")
  tab.click("Take up the quill")
  expect summary(tab) == "Choose a new line 1, and see the two part ways."
  tab.click("Blue piece, one step east")
  expect summary(tab) == "If you rewrite line 1: 1 line restored, blue saved."
  expect tallies(tab) == ["you 5, goose 7", "you 8, goose 7"]

  tab.click("Rewrite history")
  expect summary(tab) == "You rewrote line 1: 1 line restored, blue saved."
    and tab.is_visible("Before line 1")
  tab.click("I")
  expect tallies(tab) == ["you 9, goose 7", "you 5, goose 7"]
  tab.click("II")
  expect tallies(tab) == ["you 5, goose 7", "you 8, goose 7"]
}

test "each history's trail starts where its piece stood before that line" {
  tab = open_game(ambush)
  tab.type("Lines replayed", "4")
  expect tab.attribute(css("#old .trail"), "transform") == "translate(350 150) rotate(180)"
  expect tab.attribute(css("#new .trail"), "transform") == "translate(250 50) rotate(180)"
}

test "a new revision is shown in place of an earlier one that was looked up" {
  turns = ambush + ["1: blue 1 east", "2: red 1 west"]
  tab = open_game(turns)
  tab.click("I")
  expect summary(tab).starts_with("The goose rewrote line 2:")
  save_game(tab, turns + ["3: gray 2 north"])
  wait(100ms)
  expect summary(tab).starts_with("You rewrote line 3:")
}

test "a finished game has a tab for each of its six revisions, and opens at the last" {
  tab = open_game(squandered, opponent: :goose)
  expect tab.texts(role(:tab)) == ["I", "II", "III", "IV", "V", "VI"]
  expect summary(tab)
    == "The goose rewrote line 9: 3 lines blotted, 1 line restored, white saved, red saved."
  expect tallies(tab) == ["you 15, goose 5", "you 8, goose 12"]

  tab.click("V")
  expect summary(tab)
    == "You rewrote line 5: 5 lines blotted, 1 line restored, red captured, plum saved."
  expect tallies(tab) == ["you 13, goose 13", "you 15, goose 5"]
}
