// Second tries, and the first game that's kept behind them.
import random
import test_tabs { BrowserTab, becomes_true, css, open_tab, wait }
import ./pages {
  blotted_lines, change_to, click_all, give, go_to_turn, hopeless_order, ink, is_in_view, nameplate,
  open_game, open_on_phone, position, quill, remark, retry_label, saved_turns, scores, snapshot,
  status, storage_key, todays_scores, try_turn, until_mid_search, written_orders, yard_label,
}
import ./rules/diary { Diary }
import ./rules/game { Turn }
import ./rules/helpers { diary_of }
import ./rules/opponent { Opponent }
import ./rules/samples { blameless, overrun, pacing, squandered }
import ./words

with test_tabs

const way_back = "Back to the first game"

// Takes the squandered game's turn 23 again.
fn rewrite_line_5(tab: BrowserTab) {
  tab.click("Revise line 5")
  give(tab, "Blue", "two steps south")
  tab.click("Rewrite history")
}

fn expect_first_game(tab: BrowserTab) {
  expect status(tab) == "The goose wins, 14 to 10." and scores(tab) == ["10", "14"]
  expect saved_turns(tab) == diary_of(squandered).turns
  expect retry_label(tab) == "" and not tab.is_visible(way_back) and yard_label(tab) == ""
}

test "the squandered game is won at a second try, and is still there after a try from that" {
  tab = open_game(squandered, opponent: :goose)
  tab.click("Go over the game")
  wait(1s)
  tab.click(css("li:first-child > .slip"))
  tab.click("Try this turn again")
  expect status(tab).starts_with("Your turn.") and yard_label(tab) == ""
  expect retry_label(tab) == "Second try, from turn 23" and scores(tab) == ["13", "13"]
  expect written_orders(tab).size == 18 and ink(tab) == "Ink for 2 revisions"
  expect quill(tab) == "Your quill, 3 turns left"

  give(tab, "Gray", "two steps south")
  wait(1s)
  expect written_orders(tab)[19] == "Gold piece, three steps west."
  expect status(tab) == "You win, 14 to 13. That was a second try, from turn 23."

  tab.reload()
  go_to_turn(tab, 7)
  expect position(tab) == "Turn 7 of 24" and retry_label(tab) == "Second try, from turn 23"
  wait(1s)
  expect tab.texts(css(".slip .kind")) == ["Turn 17", "Turn 7", "Turn 11"]
  tab.click("Try this turn again")
  tab.reload()
  expect retry_label(tab) == "Second try, from turn 7" and yard_label(tab) == ""

  tab.click(way_back)
  expect_first_game(tab)
  go_to_turn(tab, 26)
  expect position(tab) == "Turn 26 of 26"
}

test "a try is shared with a tab that was going over the game, and a new game drops both" {
  tabs = [open_game(squandered, opponent: :goose), open_tab("/")]
  go_to_turn(tabs[1], 8)
  expect not tabs[1].is_visible("Try this turn again")
  always(
    () => tabs.all(tab => yard_label(tab) == ""),
    () => {
      try_turn(tabs[0], 7)
      wait(2s)
    },
  )
  for tab in tabs {
    expect retry_label(tab) == "Second try, from turn 7" and scores(tab) == ["9", "9"]
    expect written_orders(tab).size == 5 and status(tab).starts_with("Your turn.")
    expect not tab.is_visible("Go over the game")
      and position(tab) == ""
      and tab.is_visible(way_back)
  }

  give(tabs[0], "Plum", "two steps north")
  wait(1s)
  for tab in tabs {
    expect written_orders(tab)[6..] == ["Gold piece, three steps west."]
  }

  starter = tabs[each(0, 1)]
  click_all(starter, ["New game", "Begin"])
  wait(100ms)
  for tab in tabs {
    expect retry_label(tab) == "" and not tab.is_visible(way_back)
  }
}

test "playing again drops the try and the first game" {
  tab = open_game(squandered, opponent: :goose)
  try_turn(tab, 25)
  give(tab, "Plum", "three steps west")
  wait(1s)
  tab.click("Play again")
  tab.reload()
  expect retry_label(tab) == "" and not tab.is_visible(way_back) and written_orders(tab) == []
}

test "each of the scribe's turns, and no other, resumes from just before it" {
  set_time_limit(2m)
  turns = each(squandered, blameless)
  tab = open_game(turns, opponent: :goose)
  for number in 1..turns.size by 2 {
    go_to_turn(tab, number - 1)
    expect not tab.is_visible("Try this turn again")
    before = snapshot(tab)
    try_turn(tab, number)
    wait(2s)
    expect snapshot(tab) == before and tab.is_visible("Ask the owl")
    expect saved_turns(tab) == diary_of(turns[..number - 1]).turns
    tab.click(way_back)
  }

  expect saved_turns(tab) == diary_of(turns).turns
}

test "a game's very last turn can be a slip, and be tried again, if it was the scribe's" {
  // One revision leaves the last line to the scribe, who paces on and loses 4 to 6.
  tab = open_game(pacing(3) + ["2: white 2 south"] + pacing(17))
  go_to_turn(tab, 21)
  wait(1s)
  expect tab.texts(css("li:first-child > .slip :is(.kind, .cost)"))
    == ["Turn 21", "a sure win passed up"]
  tab.click("Try this turn again")
  give(tab, "Blue", "three steps north")
  expect status(tab) == "You win, 7 to 6. That was a second try, from turn 21."
}

test "a turn with no possible order offers all 36 hopeless ones again" {
  tab = open_game(overrun, opponent: :goose)
  try_turn(tab, 25)
  var offered = Set<Text?>()
  for piece in ["Gray piece", "Blue piece", "Plum piece"] {
    tab.click(piece)
    for steps in ["One step", "Two steps", "Three steps"] {
      tab.click(steps)
      for direction in ["North", "East", "South", "West"] {
        tab.click(direction)
        offered.add(hopeless_order(tab))
      }
    }
  }

  expect offered.size == 36 and not offered.has(none) and tab.is_visible("Write a hopeless order")
}

test "the goose repeats its answers in a game that it wouldn't play that way today" {
  tab = open_game(pacing(20), opponent: :goose)
  try_turn(tab, 1)
  give(tab, "Gray", "one step north")
  wait(1s)
  expect written_orders(tab)[1] == "White piece, one step south."

  // Once the scribe does something new, it has to think for itself.
  give(tab, "Blue", "one step north")
  wait(10s)
  expect saved_turns(tab).size == 4 and saved_turns(tab)[3] != diary_of(pacing(4)).turns[3]
}

test "a new bird in a try gives its own answers, and the first game gets its bird back" {
  tab = open_game(pacing(20), opponent: :goose)
  try_turn(tab, 1)
  change_to(tab, "The Gosling")
  tab.reload()
  give(tab, "Gray", "one step north")
  wait(1s)
  expect written_orders(tab)[1].ends_with("three steps south.")
  tab.click(way_back)
  expect nameplate(tab).starts_with("The Goose.") and saved_turns(tab) == diary_of(pacing(20)).turns
  tab.click("Play again")
  expect nameplate(tab).starts_with("The Goose.")
}

test "a further try has the bird that finished the last, and repeats answers from before its time" {
  tab = open_game(pacing(20), opponent: :goose)
  try_turn(tab, 19)
  change_to(tab, "The Gosling")
  give(tab, "Gray", "one step south")
  wait(1s)
  try_turn(tab, 1)
  expect nameplate(tab).starts_with("The Gosling.")
  give(tab, "Gray", "one step north")
  wait(1s)
  expect written_orders(tab)[1] == "White piece, one step south."
}

test "a revision in a try is replayed in every tab, until going back ends that" {
  tabs = [open_game(squandered, opponent: :goose), open_tab("/")]
  try_turn(tabs[0], 23)
  rewrite_line_5(tabs[0])
  wait(500ms)
  for tab in tabs { expect yard_label(tab) == "Back to line 5" }

  // By the later time, it's the goose's revision that's being replayed.
  wait(each(0s, 11s))
  expect yard_label(tabs[0]) != ""
  tabs[each(0, 1)].click(way_back)
  wait(100ms)
  for tab in tabs { expect_first_game(tab) }
  always(() => tabs.all(tab => yard_label(tab) == ""), () => wait(15s))
  for tab in tabs { expect_first_game(tab) }
}

test "a try ends the replay in a tab that's behind" {
  // The scribe has revised with one line left, and the goose has yet to write it.
  ahead = open_game(pacing(5) + ["2: white 2 south"] + pacing(16)[2..] + ["1: gray 2 north"])
  wait(8s)
  behind = open_tab("/")
  expect becomes_true(10s, () => ahead.is_visible("Go over the game"))
  expect yard_label(behind).starts_with("Replaying")
  try_turn(ahead, 7)
  wait(100ms)
  expect yard_label(behind) == "" and retry_label(behind) == "Second try, from turn 7"
  expect status(behind) == "Your turn. The goose rewrote line 2."
}

test "going back drops whatever the goose was about to play" {
  tab = open_game(squandered, opponent: :goose)
  try_turn(tab, 7)

  // The goose repeats its answer to the first of these, and has to search for the second.
  give(tab, "Plum", each("two steps north", "one step north"))
  wait(each(0ms, until_mid_search))
  tab.click(way_back)
  wait(5s)
  expect_first_game(tab)
}

test "skipping a replay in one try doesn't cut the same replay short in the next" {
  first = open_game(squandered, opponent: :goose)
  for is_skipped in [true, false] {
    try_turn(first, 23)
    rewrite_line_5(first)
    if is_skipped {
      first.click("Skip the replay")
      first.click(way_back)
    }
  }

  wait(5s)
  late = open_tab("/")
  expect becomes_true(10s, () => saved_turns(late).size == 24)
  expect becomes_true(
    10s,
    () => yard_label(late) == "Replaying line 18" and status(late).starts_with("You rewrite"),
  )
}

test "a review doesn't come back when another tab goes back to its game" {
  (tab, other) = (open_game(squandered), open_tab("/"))
  go_to_turn(tab, 9)
  try_turn(other, 3)
  other.click(way_back)
  wait(100ms)
  expect_first_game(tab)
}

test "neither a try nor going back undoes a new game that this tab hasn't heard of" {
  tab = open_game(squandered)
  go_to_turn(tab, 7)
  label = each("Try this turn again", way_back)
  if label == way_back { tab.click("Try this turn again") }
  tab.store(:local, storage_key, "\{}", is_heard: false)
  tab.click(label)
  expect saved_turns(tab) == [] and written_orders(tab) == [] and retry_label(tab) == ""
}

test "the first game is kept when a try can't be saved" {
  tab = open_game(squandered, opponent: :goose)
  tab.set_storage_full(true)
  try_turn(tab, 23)
  give(tab, "Gray", "two steps south")
  wait(1s)
  expect status(tab).starts_with("You win, 14 to 13.")
  tab.click(way_back)
  expect_first_game(tab)
}

test "on a phone, a slip is looked at and tried again, with a draft priced against today" {
  tab = open_on_phone(squandered, opponent: :goose)
  tab.tap("Go over the game")
  wait(1s)
  tab.tap(css(".slip", showing: "Turn 17"))
  wait(1s)
  expect scores(tab) == ["14", "11"] and blotted_lines(tab) == ["13"]
  expect not tab.bounding_box(css(".blot"))
    .overlaps(tab.bounding_box(css("#record .blotted .order")))

  tab.tap("Try this turn again")
  wait(1s)
  tab.tap("Revise line 1")
  expect scores(tab) == ["3", "3"] and todays_scores(tab) == ["today 15", "today 10"]
  expect is_in_view(tab, ".scoreboard, .playfield, .prompt button")
  expect not tab.bounding_box(css(".yard-label")).overlaps(tab.bounding_box(css(".retry-label")))
}

test "a double click doesn't drop a try, even if the way back moves under the pointer" {
  tab = open_on_phone(squandered, opponent: :goose)
  tab.resize(340, 800)
  try_turn(tab, 23)
  tab.press("q")
  wait(1s)
  cancel = tab.bounding_box("Cancel")
  tab.double_click("Cancel")
  wait(1s)
  expect retry_label(tab) == "Second try, from turn 23"
    and tab.bounding_box(way_back).overlaps(cancel)
}

test "clicking about at random in a review or a try breaks nothing" {
  set_time_limit(3m)
  tab = open_game(squandered, opponent: :goose)
  go_to_turn(tab, 23)
  if each(true, false) { tab.click("Try this turn again") }
  tab.run_random_steps(40)
}

// The Goose gave the first game's answers, but the Gosling finished it.
fn finish_against_gosling() -> BrowserTab {
  tab = open_game(squandered[..24], opponent: :goose)
  change_to(tab, "The Gosling")
  give(tab, "Plum", "three steps west")
  wait(1s)
  expect status(tab) == "The goose wins, 14 to 10."
  tab
}

test "a repeated answer is said to be one, and a fresh one has its count" {
  tab = finish_against_gosling()
  try_turn(tab, 9)
  give(tab, "Plum", "three steps north")
  wait(1s)
  expect written_orders(tab).last() == "Gold piece, two steps east."
  expect nameplate(tab) == "The Gosling. That answer is repeated from the earlier game."

  tab.click(way_back)
  try_turn(tab, 9)
  give(tab, "Plum", "two steps north")
  wait(1s)
  expect written_orders(tab).last() == "Gold piece, two steps south."
  expect nameplate(tab) == "The Gosling last weighed 13 orders."
}

fn take_turn(tab: BrowserTab, turn: Turn) {
  if turn is :revise(line, _) { tab.click("Revise line {line + 1}") }
  tab.click("{words.capitalized(turn.order().piece.name)} piece")
  tab.click(words.order_text(turn.order()))
  if turn is :revise(_, _) { tab.click("Rewrite history") }
}

test "in any try, each tab's margin tells the truth about where an answer came from" {
  set_time_limit(2m)
  seed = each(0..6)
  var rng = random.new(seed), bird = Opponent.all[seed % 3], is_repeating = true
  first = if seed % 2 == 0 { squandered } else { pacing(20) }
  earlier = diary_of(first).turns
  tabs = [open_game(first, opponent: bird), open_tab("/")]
  try_turn(tabs[0], 1 + 2 * rng.below(4))
  wait(100ms)
  for tab in tabs { expect nameplate(tab) == "{bird.title}. {bird.nature}" }

  for _ in 0..4 {
    turns = saved_turns(tabs[0])
    choices = Diary { turns }.game_after(turns.size).turns()
    is_following = is_repeating and rng.below(4) > 0
    turn = if is_following { earlier[turns.size] } else { choices[rng.below(choices.size)] }
    if turn != earlier[turns.size] { is_repeating = false }
    if rng.below(5) == 0 {
      bird = Opponent.all[(Int(bird) + 1) % 3]
      is_repeating = false
      change_to(tabs[rng.below(2)], bird.title)
      wait(100ms)
      for tab in tabs { expect nameplate(tab) == "{bird.title}. {bird.nature}" }
    }

    take_turn(tabs[rng.below(2)], turn)
    wait(100ms)
    expect becomes_true(30s, () => tabs.all(tab => tab.is_visible("Ask the owl")))
    answer = saved_turns(tabs[0])[turns.size + 1]
    if is_repeating {
      expect answer == earlier[turns.size + 1]
      if rng.below(3) == 0 { tabs[rng.below(2)].reload() }
      for tab in tabs {
        expect nameplate(tab) == "{bird.title}. That answer is repeated from the earlier game."
      }
    } else {
      // Only the tab that saved the answer has its count.
      position_then = Diary { turns: turns + [turn] }.game_after(turns.size + 1)
      own = bird.decide(position_then, 0) else panic("there's a turn")
      credit = "{bird.title} last weighed {words.effort_text(own.survey)}."
      expect answer == own.turn and tabs.any(tab => nameplate(tab) == credit)
      for tab in tabs {
        expect [credit, "{bird.title}. {bird.nature}"].has(nameplate(tab))
      }
    }
  }
}

test "a change in one try isn't made again in the next from the same turn" {
  tabs = [open_game(squandered, opponent: :goose), open_tab("/")]
  try_turn(tabs[0], 9)
  change_to(tabs[0], "The Gosling")
  tabs[0].click(way_back)
  wait(100ms)
  try_turn(tabs[each(0, 1)], 9)
  wait(100ms)
  give(tabs[0], "Plum", "three steps north")
  wait(1s)
  for tab in tabs {
    expect nameplate(tab) == "The Goose. That answer is repeated from the earlier game."
  }
}

test "after a change there and back, the same answer is a fresh one, with a count until a reload" {
  tab = open_game(squandered, opponent: :goose)
  try_turn(tab, 7)
  change_to(tab, "The Gosling")
  change_to(tab, "The Goose")
  give(tab, "Plum", "two steps north")
  wait(1s)
  expect written_orders(tab)[6..] == ["Gold piece, three steps west."]
  expect nameplate(tab) == "The Goose last weighed 13 orders."

  tab.reload()
  expect nameplate(tab) == "The Goose. Expects your reply, but can’t resist a quill."
}

test "going back closes the review of a try" {
  tab = open_game(squandered, opponent: :goose)
  try_turn(tab, 23)
  give(tab, "Gray", "two steps south")
  wait(1s)
  expect status(tab) == "You win, 14 to 13. That was a second try, from turn 23."
  expect remark(tab) == "I shall be publishing my own account."

  tab.click("Go over the game")
  expect status(tab) == "Nothing has been written yet. Step forward to see each turn as it stood."
  for _ in 0..3 { tab.click("Next turn") }
  expect position(tab) == "Turn 3 of 24"

  tab.click(way_back)
  expect position(tab) == ""
  expect_first_game(tab)
}
