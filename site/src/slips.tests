// The owl's verdict on a finished game.
import test_tabs { BrowserTab, css, wait }
import ./pages { go_to_turn, open_game, position, save_game, scores }
import ./rules/samples { blameless, close_run, overrun, squandered }

with test_tabs

fn weighed(turns: [Str]) -> BrowserTab {
  tab = open_game(turns, opponent: :goose)
  tab.click("Go over the game")
  wait(1s)
  tab
}

fn finding(tab: BrowserTab) -> Text { tab.texts(css(".counsel p")).join("") }
fn costs(tab: BrowserTab) -> Text { tab.texts(css(".slip :is(.kind, .cost)")).join(" ") }

test "each slip gives its turn, its cost, what was played and the wisest turn" {
  tab = weighed(squandered)
  expect finding(tab) == "The Owl weighed your turns, and found 4 slips, listed worst first."
  expect tab.texts(css(".slip")) == [
    "Turn 23 a sure win passed up Played Rewrite line 5 as Blue piece, two steps south Wisest Gray piece, two steps south",
    "Turn 17 costs 6.2 squares Played Rewrite line 10 as Blue piece, one step north Wisest Gray piece, three steps north",
    "Turn 7 costs 4.0 squares Played Plum piece, two steps north Wisest Rewrite line 5 as Gray piece, three steps east",
    "Turn 11 costs 2.0 squares Played Blue piece, one step south Wisest Rewrite line 5 as Plum piece, one step west",
  ]
  expect tab.has_text(css(".measure"), "The owl counts pieces too")
}

test "slips are listed worst first, and the earlier on a tie" {
  expect costs(weighed(overrun))
    == "Turn 11 costs 3.0 squares Turn 19 costs 3.0 squares Turn 1 costs 2.0 squares Turn 13 costs 2.0 squares"
  expect costs(weighed(close_run))
    == "Turn 17 costs 5.0 squares Turn 3 costs 3.2 squares Turn 1 costs 2.0 squares"
}

test "the owl says so if it finds no slip" {
  tab = weighed(blameless)
  expect finding(tab) == "The Owl weighed your turns, and found no slip." and costs(tab) == ""
}

test "pressing a slip shows its turn" {
  tab = weighed(squandered)
  tab.click(css(".slip", showing: "Turn 17"))
  expect position(tab) == "Turn 17 of 26" and scores(tab) == ["14", "11"]
  expect tab.texts(css(".slip[aria-current=true] .kind")) == ["Turn 17"]
  tab.press("right")
  expect position(tab) == "Turn 18 of 26" and tab.count(css(".slip[aria-current=true]")) == 0
}

test "the wisest turn is the one that the owl offers if it's asked then" {
  (number, kind) = each((7, "Rewrite line 5"), (11, "Rewrite line 5"), (17, "Write"), (23, "Write"))
  tab = weighed(squandered)
  [listed] = tab.texts(css(".slip", showing: "Turn {number}")) else panic("it's listed once")

  asked = open_game(squandered[..number - 1])
  asked.click("Ask the owl")
  wait(1s)
  expect asked.texts(css(".favored .kind")) == ["{kind} (wisest)"]
  expect listed.ends_with(asked.texts(css(".favored i"))[0])
}

test "stepping goes on while the owl is weighing, and doesn't hold it up" {
  // In a test, a worker takes 10 ms to start, and 10 more to search.
  tab = open_game(squandered)
  tab.click("Go over the game")
  wait(12ms)
  tab.click("Next turn")
  expect finding(tab) == "The Owl is weighing your turns…" and position(tab) == "Turn 1 of 26"
  wait(12ms)
  expect tab.count(css(".slip")) == 4
}

test "one game's slips are never shown for another" {
  tab = open_game(squandered)
  tab.click("Go over the game")
  wait(each(0ms, 1s))
  save_game(tab, blameless)
  wait(1ms)
  always(
    () => tab.count(css(".slip")) == 0,
    () => {
      go_to_turn(tab, 1)
      wait(1s)
    },
  )
  expect finding(tab).ends_with("found no slip.")
}
