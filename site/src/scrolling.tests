// What's in view after each thing that the scribe does, and when the page must stay where it is.
import test_tabs { BrowserTab, css, wait }
import ./pages { is_in_view, open_game, open_on_phone, press_all, save_game, status, todays_scores }
import ./rules/samples { ambush, before_ambush, rout, squandered }

with test_tabs

fn top(tab: BrowserTab, selector: Str) -> F64 { tab.bounding_box(css(selector)).y }

fn scroll_down(tab: BrowserTab, pixels: F64) {
  tab.scroll_by(css("h1"), 0.0, pixels)
  wait(100ms)
}

test "on a phone, the record comes straight after the yard's buttons" {
  tab = open_on_phone(ambush)
  expect top(tab, ".prompt .row")
    < top(tab, "#record")
    < top(tab, ".voice")
    < top(tab, ".comparison")
}

test "however a draft is opened on a phone, the scores, the yard and its buttons come into view" {
  tab = open_on_phone(ambush)
  way = each("tap", "q", "]")
  if way == "]" { tab.press("q") }
  scroll_down(tab, 450.0)
  expect not is_in_view(tab, ".playfield")

  if way == "tap" { tab.tap("Revise line 5") } else { tab.press(way) }
  expect tab.is_visible("Rewrite history") and tab.is_visible("Cancel")
  expect is_in_view(tab, ".scoreboard, .playfield, .yard-label, .prompt button")
}

test "a draft from far down the record brings today's score too, if there's room for it" {
  (height, has_room) = each((800, true), (560, true), (490, false))
  tab = open_on_phone(squandered[..22], opponent: :goose)
  tab.resize(390, height)
  scroll_down(tab, top(tab, "[aria-label='Revise line 18']") - 300.0)
  expect not is_in_view(tab, ".playfield", height: height)

  tab.tap("Revise line 18")
  expect todays_scores(tab) == ["today 13", "today 13"]
  expect tab.is_visible("Rewrite history") and tab.is_visible("Cancel")
  expect is_in_view(tab, ".playfield, .prompt button", height: height)
  expect is_in_view(tab, ".scoreboard", height: height) == has_room
}

test "a draft scrolls no further than the scores, the yard and its buttons need" {
  // On a phone, the scoreboard and its margin begin 47 pixels down the page.
  (width, scrolled, expected) = each((1280, 0.0, 0.0), (390, 40.0, 40.0), (390, 100.0, 47.0))
  tab = open_game(ambush)
  tab.resize(width, 800)
  scroll_down(tab, scrolled)
  tab.click("Revise line 5")
  expect top(tab, ".desk") == -expected
}

test "buttons below the window are brought up, but never at the yard's expense" {
  (height, has_room) = each((520, true), (380, false))
  tab = open_game(ambush)
  tab.resize(390, height)
  expect not is_in_view(tab, ".prompt button", height: height)
  tab.press("q")
  expect is_in_view(tab, ".playfield", height: height)
  expect is_in_view(tab, ".prompt button", height: height) == has_room
}

test "the owl's answer comes into view, and pressing a suggestion brings back the yard" {
  (width, height, has_room) = each((390, 800, true), (800, 700, true), (390, 380, false))
  tab = open_on_phone(each(ambush, rout))
  tab.resize(width, height)
  for suggestion in [".suggestion:not(.favored)", ".favored"] {
    // A scroll may bring the next button under the finger, and a quick tap there is ignored.
    tab.tap("Ask the owl")
    wait(1s)
    expect is_in_view(tab, ".counsel", height: height)

    tab.tap(css(suggestion))
    expect is_in_view(tab, ".playfield", height: height)
    expect is_in_view(tab, ".prompt button", height: height) == has_room
    wait(1s)
  }
}

test "going over a game on a phone keeps the yard and the stepping buttons in view, and still" {
  set_time_limit(2m)
  tab = open_on_phone(squandered)
  scroll_down(tab, 450.0)
  tab.tap("Go over the game")
  wait(1s)
  place = tab.bounding_box(css(".stepper"))
  for _ in squandered {
    tab.tap("Next turn")
    expect is_in_view(tab, ".scoreboard, .playfield, .stepper button")
    expect tab.bounding_box(css(".stepper")) == place
  }

  expect tab.is_disabled("Next turn")
}

test "pressing a slip brings the yard and the stepping buttons into view" {
  tab = open_on_phone(squandered)
  (width, height) = each((390, 800), (360, 640), (800, 700))
  tab.resize(width, height)
  tab.tap("Go over the game")
  for number in [17, 7, 7, 23] {
    wait(1s)
    tab.tap(css(".slip", showing: "Turn {number}"))
    expect tab.is_visible("Turn {number} of 26")
    expect is_in_view(tab, ".scoreboard, .playfield, .stepper button", height: height)
  }
}

test "the goose's turn scrolls nothing" {
  (turns, keys) = each((before_ambush[..4].list(), "b up up up enter"), (rout, "b enter"))
  tab = open_on_phone(turns)
  press_all(tab, keys)
  scroll_down(tab, 400.0)
  for _ in 0..12 {
    wait(500ms)
    expect top(tab, ".desk") == -400.0
  }

  expect status(tab).starts_with("Your turn.") or status(tab).starts_with("No order")
}

test "another tab's turn scrolls nothing, even if it removes the button that had the focus" {
  tab = open_on_phone(ambush)
  tab.resize(390, 500)
  tab.focus(each("Ask the owl", "Gray piece, one step north"))
  scroll_down(tab, top(tab, "#record"))
  expect not is_in_view(tab, ":focus", height: 500)
  before = top(tab, "#record")
  save_game(tab, ambush + [each("gray 1 north", "1: blue 1 east")])
  for _ in 0..12 {
    wait(1s)
    expect (top(tab, "#record") - before).abs() < 1.0
  }
}
