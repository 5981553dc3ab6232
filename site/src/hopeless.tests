// A scribe with no possible order chooses which one to write.
import test_tabs { BrowserTab, css, role, wait }
import ./pages {
  blotted_lines, click_all, hopeless_order, open_game, open_on_phone, press_all, quill, save_game,
  scores, status, todays_scores, written_orders,
}
import ./rules/samples { ambush, rout }

with test_tabs

test "a hopeless order is chosen and then written, by mouse, touch or keyboard" {
  way = each("mouse", "touch", "keyboard")
  tab = if way == "touch" { open_on_phone(rout) } else { open_game(rout) }
  for part in ["Blue piece", "West", "Three steps", "North"] { activate(tab, part, way) }
  expect hopeless_order(tab) == "Blue piece, three steps north." and written_orders(tab).size == 8
  expect tab.texts(css("#record .next .order")) == ["Blue piece, three steps north…"]
  expect tab.count(css(".hopeless [aria-pressed=true]")) == 3
  for part in ["Blue piece", "Three steps", "North"] {
    expect tab.attribute(part, "aria-pressed") == "true"
  }

  activate(tab, "Write a hopeless order", way)
  expect written_orders(tab)[8..] == ["Blue piece, three steps north."]
  expect blotted_lines(tab) == ["9"]
    and tab.texts(css("#record .blotted .note")) == ["was captured"]
  expect scores(tab) == ["5", "12"] and quill(tab) == "Your quill, 1 turn left"
}

fn activate(tab: BrowserTab, label: Str, way: Str) {
  match way {
    "mouse" => tab.click(label)
    "touch" => tab.tap(label)
    else => tab.press_in(label, "enter")
  }
}

test "the keys that aim an order also choose a hopeless one, and Enter writes it" {
  (keys, expected) = each(
    ("b up up", "Blue piece, three steps north."),
    ("left left p", "Plum piece, two steps west."),
    ("up down down down down", "Gray piece, one step south."),
    ("p", "Plum piece, one step north."),
  )
  tab = open_game(rout)
  press_all(tab, keys)
  expect hopeless_order(tab) == expected and written_orders(tab).size == 8
  tab.press("enter")
  expect written_orders(tab)[8..] == [expected]
}

test "the choice outlasts a draft, but starts afresh on each turn" {
  tab = open_game(rout)
  click_all(tab, ["Plum piece", "Two steps", "East", "Take up the quill"])
  expect hopeless_order(tab) is none
  tab.click("Blue piece")
  tab.click("Cancel")
  expect hopeless_order(tab) == "Plum piece, two steps east."

  if each(true, false) {
    tab.click("Write a hopeless order")
  } else {
    save_game(tab, rout + ["gray 1 north", "red 1 south"])
  }

  wait(1s)
  expect written_orders(tab).size == 10 and hopeless_order(tab) == "Gray piece, one step north."
}

test "a revision brings back a hopeless order that was well chosen" {
  (planted, blotted, score) = each(("blue 3 north", false, "9"), ("gray 1 north", true, "6"))
  tab = open_game(rout + [planted, "red 1 south"])
  expect scores(tab) == ["5", "13"]
  click_all(tab, [
    "Revise line 3",
    "Blue piece, one step north",
    "Rewrite history",
    "Skip the replay",
  ])

  expect scores(tab) == [score, "13"] and blotted_lines(tab).has("9") == blotted
  expect tab.texts(css("#record .returned .line-number")).has("9") != blotted
}

test "a scribe who can move is offered no impossible order" {
  tab = open_game(ambush)
  for label in ["Blue piece", "Gray piece, one step west", "West", "Write a hopeless order"] {
    expect tab.count(role(:button, label)) == 0
  }

  press_all(tab, "b left enter")
  expect written_orders(tab).size == 5
}

// After the rout, the scribe writes hopeless orders while red paces up and down.
fn idling(line_count: Int) -> List<Str> {
  round = ["gray 1 north", "red 1 south", "gray 1 north", "red 1 north"]
  List.filled_by(line_count, line => round[line % 4])
}

test "the page holds out hope of a revision only while there's ink, and a line to follow" {
  plain = "No order of yours is possible. The one you write will be blotted"
  hopeful = "{plain}, but a revision could bring it back."
  expect status(open_game(rout)) == hopeful
  expect status(open_game(rout + idling(10))) == hopeful

  // With one revision made, line 20 falls to the scribe.
  revised = rout + idling(3) + ["10: red 1 west"]
  last = open_game(revised + idling(8))
  expect last.is_visible("1 line left") and status(last) == "{plain}."

  quarrel: List<Str> = ["5: plum 1 west", "10: red 1 east", "5: plum 1 east", "10: red 1 west"]
  expect status(open_game(revised + quarrel)) == hopeful

  dry = open_game(rout + idling(2) + ["5: plum 1 north", "10: red 1 west"] + quarrel)
  expect quill(dry) == "The ink has run dry" and status(dry) == "{plain}."
}

test "the parts of a hopeless order fit a phone, and are large enough for a finger" {
  tab = open_on_phone(rout)
  for width in [340, 390] {
    tab.resize(width, 800)
    expect not tab.overflows_horizontally(css("html"))
    expect tab.bounding_boxes(css(".hopeless button"))
      .all(box => box.width >= 44.0 and box.height >= 44.0)
  }
}

test "in a short window, the yard makes room for a hopeless order and its button" {
  tab = open_game(rout)
  tab.resize(1366, 680)
  button = tab.bounding_box("Write a hopeless order")
  expect button.y + button.height <= 680.0
}

test "a draft of a line that had no possible order offers nothing, and can be canceled" {
  tab = open_game(rout + ["gray 1 north", "red 1 south"], opponent: :goose)
  tab.click("Revise line 9")
  expect status(tab)
    == "Line 9 says “Gray piece, one step north.” No other order was possible then."
  expect tab.count(css(".grip, .target, .hopeless")) == 0
  expect tab.is_disabled("Rewrite history") and tab.is_disabled("Later line")
  expect scores(tab) == ["5", "12"] and todays_scores(tab) == ["today 5", "today 13"]

  tab.click("Cancel")
  expect hopeless_order(tab) == "Gray piece, one step north."
  expect tab.is_visible("Write a hopeless order")
}
