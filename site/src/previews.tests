// A turn can't be taken back, so it has to be the one that the page was showing.
import random
import test_tabs { BrowserTab, css, open_tab, wait }
import ./pages { hopeless_order, open_game, press_all, saved_turns, status, written_orders }
import ./rules/order { Piece }
import ./rules/samples { ambush, rout }
import ./rules/yard { Direction }
import ./words

with test_tabs

test "a revision isn't made while another square is being previewed" {
  tab = open_game(ambush)
  press_all(tab, "q right enter left")
  expect status(tab).starts_with("Blue piece, one step west. You’d hold 5")

  is_by_key = each(true, false)
  if is_by_key { tab.press("r") } else { tab.click("Rewrite history") }
  expect status(tab).starts_with("Blue piece, one step east. You’d hold 8")
  if is_by_key { tab.press("r") } else { tab.click("Rewrite history") }
  expect status(tab).starts_with("You rewrite line 1! It now reads “Blue piece, one step east”")
}

test "Enter doesn't write one order while the pointer is previewing another" {
  tab = open_tab("/")
  tab.press("up")
  tab.hover("Gray piece, three steps north")
  expect tab.texts(css("#record .next .order")) == ["Gray piece, three steps north…"]

  tab.press("enter")
  expect written_orders(tab) == []
  expect tab.texts(css("#record .next .order")) == ["Gray piece, one step north…"]
  tab.press("enter")
  expect written_orders(tab) == ["Gray piece, one step north."]
}

type Gesture = aim(Direction) | pick(Piece) | hover(u8) | look_away | next_control | choose

// The key or click that takes a turn, and the keys that first aim an order or choose a revision.
table Ending | opening: Str {
  enter      | "up"
  space      | "up"
  r          | "q right enter"
  click      | "q right enter"
}

fn make(tab: BrowserTab, gesture: Gesture) {
  match gesture {
    :aim(direction) => tab.press(["up", "right", "down", "left"][Int(direction)])
    :pick(piece) => tab.press(["g", "b", "p"][Int(piece) % 3])
    :hover(number) => {
      count = tab.count(css(".target"))
      if count > 0 {
        tab.hover(css(":nth-child({number % count + 1} of .target)"))
      }
    }
    :look_away => tab.hover("Rules")
    :next_control => tab.press("tab")
    :choose => tab.press("enter")
  }
}

// The order that the page is previewing, under the yard or as a new line.
fn shown_order(tab: BrowserTab) -> Text? {
  if hopeless_order(tab) is some(sentence) { return sentence.cut('.').0 }
  if status(tab).contains("You’d hold") { return status(tab).cut('.').0 }
  tab.texts(css("#record .next .order")).first().map(text => text.replace("…", ""))
}

// Returns whether the step took a turn.
fn takes_no_turn_but_the_one_shown(tab: BrowserTab, step: fn()) -> Bool {
  (shown, turn_count) = (shown_order(tab), saved_turns(tab).size)
  step()
  taken = saved_turns(tab).get(turn_count) else return false
  expect shown is none or shown == words.order_text(taken.order())
  true
}

test "however a turn is aimed and taken, it's never another than the one shown" (
  gestures: [Gesture; 4],
  ending: Ending,
) {
  set_time_limit(2m)
  tab = open_game(ambush)
  press_all(tab, ending.opening)
  for gesture in gestures {
    if takes_no_turn_but_the_one_shown(tab, () => make(tab, gesture)) { return }
  }

  // The pointer has to get to the button before it can press it, which may change what's shown.
  if ending == :click {
    if not tab.is_visible("Rewrite history") or tab.is_disabled("Rewrite history") { return }
    tab.hover("Rewrite history")
  }

  for _ in 0..2 {
    is_taken = takes_no_turn_but_the_one_shown(tab, () => if ending == :click {
      tab.click("Rewrite history")
    } else {
      tab.press(ending.name)
    })

    if is_taken { return }
  }
}

test "however a hopeless order is arrived at, it's the one shown that's written" {
  var rng = random.new(each(0..20))
  tab = open_game(rout)
  tab.click("Ask the owl")
  wait(1s)
  keys = ["g", "b", "p", "up", "right", "down", "left", "q", "escape", "tab"]
  for _ in 0..8 {
    match rng.below(4) {
      0 => tab.click(css(":nth-child({rng.below(2) + 1} of .suggestion)"))
      1 if hopeless_order(tab) is not none =>
        tab.click(css(".parts > :nth-child({rng.below(3) + 1}) > :nth-child({rng.below(3) + 1})"))
      else => tab.press(keys[rng.below(keys.size)])
    }
  }

  tab.press("escape")
  expect saved_turns(tab).size == rout.size and hopeless_order(tab) is not none
  expect takes_no_turn_but_the_one_shown(tab, () => tab.click("Write a hopeless order"))
}
