// Changing the opponent in the middle of a game.
import json
import random
import test_tabs { BrowserTab, becomes_true, css, open_tab, role, wait }
import ./pages {
  change_key, change_to, click_all, give, go_to_turn, hopeless_order, ink, is_in_view, nameplate,
  open_game, open_on_phone, place_of, press_all, saved_turns, scores, snapshot, status, storage_key,
  until_mid_search, written_orders, yard_label,
}
import ./rules/diary { Diary }
import ./rules/helpers { diary_of }
import ./rules/opponent { Opponent }
import ./rules/samples { pacing, rout, squandered }

with test_tabs

const gosling = "The Gosling. Grabs whatever looks best right now."
const goose = "The Goose. Expects your reply, but can’t resist a quill."
const gander = "The Old Gander. Thinks three turns ahead, and holds grudges."

// The Goose has just rewritten line 4, and it's the scribe's turn at 9 to 9.
fn open_level_game() -> BrowserTab { open_game(squandered[..6], opponent: :goose) }

test "each new bird takes the next turn, and isn't credited with the last one's search" {
  tab = open_level_game()
  before = (snapshot(tab), status(tab))
  change_to(tab, "The Gosling")
  expect (snapshot(tab), status(tab)) == before and nameplate(tab) == gosling
  give(tab, "Blue", "two steps north")
  wait(1s)
  expect written_orders(tab)[6..] == ["Gold piece, three steps west."]
  expect place_of(tab, "gray") is none and scores(tab) == ["9", "12"]

  change_to(tab, "The Gosling")
  expect nameplate(tab).starts_with("The Gosling last weighed")
  change_to(tab, "The Goose")
  expect nameplate(tab) == goose
  give(tab, "Blue", "three steps south")
  wait(1s)
  expect written_orders(tab)[8..] == ["Red piece, three steps east."] and scores(tab) == ["9", "13"]
}

test "the birds are described as they are for a new game" {
  tab = open_level_game()
  tab.click("New game")
  described = tab.texts(css("dialog label"))[..3].list()
  click_all(tab, ["Not now", "Change opponent"])
  expect tab.texts(css("dialog label")) == described
}

test "the Rules mention the change" {
  tab = open_level_game()
  tab.click("Rules")
  expect tab.has_text(role(:dialog), "Change opponent, beside the bird’s name")
}

test "leaving the dialog or confirming the present bird changes nothing" {
  tab = open_level_game()
  save = tab.stored(:local, storage_key)
  click_all(tab, ["Change opponent", "The Gosling"])
  if each(true, false) { tab.press("escape") } else { tab.click("Not now") }
  tab.click("Change opponent")
  expect tab.is_checked("The Goose")
  tab.click("Change")
  expect tab.stored(:local, storage_key) == save and tab.stored(:local, change_key) is none
  give(tab, "Blue", "two steps north")
  wait(1s)
  expect written_orders(tab)[6..] == ["White piece, two steps south."]
  expect place_of(tab, "plum") is none and scores(tab) == ["10", "11"]
}

test "confirming the present bird doesn't even rewrite an older save" {
  tab = open_level_game()
  tab.store(:local, storage_key, `{"opponent":"gander"}`)
  change_to(tab, "The Old Gander")
  expect tab.stored(:local, storage_key) == `{"opponent":"gander"}`
}

test "a draft stays open, with its chosen order" {
  tab = open_level_game()
  tab.click("Revise line 5")
  give(tab, "Gray", "three steps east")
  tab.click("Change opponent")
  tab.press("escape")
  change_to(tab, "The Gosling")
  expect yard_label(tab) == "The yard before line 5" and ink(tab) == "Ink for 5 revisions"
  expect tab.attribute("Gray piece, three steps east", "aria-pressed") == "true"
  tab.click("Rewrite history")
  expect written_orders(tab)[4] == "Gray piece, three steps east."
}

test "the opponent can be changed during the owl's counsel, which stays, as does a hopeless order" {
  tab = open_game(rout)
  click_all(tab, ["Plum piece", "West", "Ask the owl"])
  wait(1s)
  change_to(tab, "The Old Gander")
  expect nameplate(tab) == gander and tab.count(css(".suggestion")) == 2
  expect hopeless_order(tab) == "Plum piece, one step west."
}

test "the new bird takes a turn that the last one had begun to think about" {
  tab = open_level_game()
  give(tab, "Blue", "two steps north")
  wait(each(0ms, until_mid_search))
  change_to(tab, "The Gosling")
  wait(5s)
  expect written_orders(tab)[6..] == ["Gold piece, three steps west."]
}

test "a finished game offers no change, and is played again with the bird that finished it" {
  set_time_limit(2m)
  tab = open_level_game()
  change_to(tab, "The Gosling")
  while not tab.is_visible("Play again") {
    expect tab.is_visible("Change opponent")
    if tab.is_visible("Ask the owl") {
      tab.click("Ask the owl")
      wait(100ms)
      tab.click(css(".suggestion:first-of-type"))
      tab.press("enter")
    }

    wait(1s)
  }

  expect not tab.is_visible("Change opponent")
  go_to_turn(tab, 7)
  expect not tab.is_visible("Change opponent")
  click_all(tab, ["Done", "Play again"])
  expect written_orders(tab) == [] and tab.count(css("#yard .hay")) == 2
  expect nameplate(tab) == gosling and tab.is_visible("Change opponent")
}

test "the dialog closes for good if the game ends behind it" {
  tab = open_game(pacing(19))
  tab.click("Change opponent")
  expect tab.count(role(:dialog)) == 1
  wait(1s)
  tab.click("Play again")
  expect tab.count(role(:dialog)) == 0
}

test "the opponent can be changed from the keyboard" {
  tab = open_level_game()
  tab.focus("Revise line 5")
  press_all(tab, "tab enter")
  expect tab.is_focused("The Goose")
  press_all(tab, "right enter")
  expect nameplate(tab) == gander and tab.is_focused("Change opponent")
  expect written_orders(tab).size == 5
}

test "the opponent can be changed on a phone" {
  tab = open_on_phone(squandered[..6], opponent: :goose)
  width = each(340, 390)
  tab.resize(width, 800)
  tab.tap("Change opponent")
  wait(1s)
  expect not tab.overflows_horizontally(css("html, dialog, dialog label"))
  controls = "dialog :is(label, button)"
  expect is_in_view(tab, controls)
  expect tab.bounding_boxes(css(controls)).all(box => 0.0 <= box.x <= F64(width) - box.width)
  for label in ["The Gosling", "Change"] { tab.tap(label) }
  expect nameplate(tab) == gosling and is_in_view(tab, ".effort")
}

test "a change shows in every tab, sets off no replay, and outlasts a reload" {
  tabs = [open_level_game(), open_tab("/")]
  change_to(tabs[0], "The Old Gander")
  wait(100ms)
  for tab in tabs {
    expect nameplate(tab) == gander and yard_label(tab) == ""
    tab.reload()
    expect nameplate(tab) == gander
  }

  tabs[0].click("New game")
  expect tabs[0].is_checked("The Old Gander")
  tabs[0].click("Not now")
  give(tabs[1], "Blue", "two steps north")
  wait(1s)
  for tab in tabs {
    expect written_orders(tab)[6..] == ["Red piece, one step east."]
    expect place_of(tab, "blue") is none and scores(tab) == ["10", "10"]
  }
}

test "another tab keeps its draft, and its open dialog follows the change" {
  (tab, other) = (open_level_game(), open_tab("/"))
  other.click("Revise line 5")
  give(other, "Gray", "three steps east")
  other.click("Change opponent")
  change_to(tab, "The Gosling")
  wait(100ms)
  expect other.is_checked("The Gosling")
  other.click("Not now")
  expect yard_label(other) == "The yard before line 5"
  expect other.attribute("Gray piece, three steps east", "aria-pressed") == "true"
}

test "a change during the goose's replay is shown at once, and one after it repeats nothing" {
  replaying = open_game(squandered[..5], opponent: :goose)
  wait(1s)
  expect nameplate(replaying).starts_with("The Goose last weighed")
  changer = [replaying, open_tab("/")][each(0, 1)]
  always(
    () => not nameplate(replaying).starts_with("The Gosling last"),
    () => change_to(changer, "The Gosling"),
  )
  wait(100ms)
  expect nameplate(replaying) == gosling and yard_label(replaying) == "Back to line 4"

  wait(5s)
  change_to(changer, "The Goose")
  wait(100ms)
  expect nameplate(replaying) == goose and yard_label(replaying) == ""
}

test "a tab that hasn't heard of a change doesn't play the last bird's answer" {
  tab = open_level_game()
  give(tab, "Blue", "two steps north")
  changed = Diary { opponent: :gosling, turns: saved_turns(tab) }
  (key, text) = each(
    (change_key, json.encode(Diary {}.change_to(:gosling))),
    (storage_key, json.encode(changed)),
  )
  tab.store(:local, key, text, is_heard: false)
  wait(1s)
  expect nameplate(tab) == gosling
  wait(1s)
  expect written_orders(tab)[6..] == ["Gold piece, three steps west."]
}

test "a change loses no turn that this tab hasn't heard of, and is refused if that ended the game" {
  (count, expected) = each((8, gosling), (26, goose))
  tab = open_level_game()
  ahead = diary_of(squandered[..count])
  tab.store(:local, storage_key, json.encode(ahead), is_heard: false)
  change_to(tab, "The Gosling")
  expect saved_turns(tab) == ahead.turns and nameplate(tab) == expected
}

test "whenever tabs change the bird, each answer is the present bird's, and the same in both" {
  set_time_limit(2m)
  var rng = random.new(each(0..3)), bird = Opponent.goose
  tabs = [open_level_game(), open_tab("/")]
  for _ in 0..3 {
    mover = tabs[rng.below(2)]
    mover.click("Ask the owl")
    wait(100ms)
    mover.click(css(".suggestion:last-child"))
    mover.press(if mover.is_visible("Rewrite history") { "r" } else { "enter" })

    turns = saved_turns(mover)
    while saved_turns(mover) == turns {
      bird = Opponent.all[rng.below(3)]
      change_to(tabs[rng.below(2)], bird.title)
      wait(Duration.from_ms(rng.below(2000)))
    }

    answer = bird.decide(Diary { turns }.game_after(turns.size), 0) else panic("there's a turn")
    expect becomes_true(20s, () => tabs.all(tab => tab.is_visible("Ask the owl")))
    expect saved_turns(mover) == turns + [answer.turn] and snapshot(tabs[0]) == snapshot(tabs[1])
  }
}

test "a change holds, and play goes on, when nothing can be saved" {
  tab = open_level_game()
  tab.set_storage_full(true)
  change_to(tab, "The Gosling")
  give(tab, "Blue", "two steps north")
  wait(1s)
  expect written_orders(tab)[6..] == ["Gold piece, three steps west."]
  change_to(tab, "The Goose")
  expect nameplate(tab) == goose and written_orders(tab).size == 7
}

test "a damaged change is ignored, and the game is kept" {
  tab = open_level_game()
  tab.store(:local, change_key, each("honk", `{"bird":"swan"}`))
  tab.reload()
  expect nameplate(tab) == goose and written_orders(tab).size == 5
  change_to(tab, "The Gosling")
  expect nameplate(tab) == gosling
}
