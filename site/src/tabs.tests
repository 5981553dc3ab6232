// The same game, open in several tabs at once.
import random
import test_tabs { BrowserTab, becomes_true, css, open_tab, wait }
import ./pages {
  change_to, click_all, named_bird, open_apart, open_game, press_all, saved_turns, status,
  storage_key, written_orders, yard_label,
}
import ./rules/samples { ambush, before_ambush, pacing, squandered }

with test_tabs

test "two tabs share one game, and the goose answers only once" {
  (first, second) = (open_tab("/"), open_tab("/"))
  first.click("Gray piece, three steps north")
  wait(5s)
  expect written_orders(first).size == 2 and written_orders(second) == written_orders(first)
}

test "tabs that answer for the goose at the same moment write the same order" {
  // Gold and white can each go three steps south, which is a tie. Tabs in different browsers stand
  // for those that haven't yet heard of each other's saves.
  tabs = List.filled_by(6, number => open_apart("browser {number}", pacing(1)))
  wait(1s)
  answers = tabs.map(tab => written_orders(tab)[1])
  expect answers == List.filled(6, answers[0])
}

test "the goose breaks its ties differently from one game to another" {
  tab = open_tab("/")
  var answers = Set<Text>()
  for _ in 0..12 {
    click_all(tab, ["New game", "The Gosling", "Begin", "Gray piece, one step north"])
    wait(1s)
    answers.add(written_orders(tab)[1])
  }

  expect answers.size == 2
  expect answers.has("Gold piece, three steps south.")
    and answers.has("White piece, three steps south.")
}

test "a tab in the background doesn't cut a replay short" {
  (playing, idle) = (open_game(ambush), open_game(ambush))
  idle.hide()
  press_all(playing, "q right enter r")
  expect becomes_true(5s, () => playing.is_visible("Replaying line 5"))
}

// Each thing that a tab says in the next while, under the yard and on it, without repeats.
fn commentary(tab: BrowserTab) -> List<Text> {
  var said = List<Text>()
  for _ in 0..60 {
    wait(250ms)
    now = "{yard_label(tab)} {status(tab)}"
    if said.last() != now { said.push(now) }
  }

  said
}

test "a round looks the same in every tab as it does in a tab that's alone" {
  set_time_limit(2m)

  // Each side writes or revises in one of these rounds.
  (turns, keys) = each(
    (pacing(2), "up enter"),
    (before_ambush[..4].list(), "b up up up enter"),
    (ambush, "q right enter r"),
    (pacing(8), "q ] up up enter r"),
  )
  alone = open_game(turns)
  press_all(alone, keys)
  expected = commentary(alone)
  alone.close()

  tabs = [open_game(turns), open_game(turns)]
  (playing, watched) = (tabs[each(0, 1)], tabs[each(0, 1)])
  press_all(playing, keys)
  expect commentary(watched) == expected
}

// Rewrites line 1 of the ambush as "Blue piece, one step east".
fn rewrite_ambush() -> BrowserTab {
  tab = open_game(ambush)
  press_all(tab, "q right enter r")
  tab
}

test "a tab that's opened during a replay doesn't cut it short" {
  first = rewrite_ambush()
  wait(250ms)
  second = open_tab("/")
  expect first.is_visible("Back to line 1")
  for line in 1..=5 {
    expect becomes_true(2s, () => first.is_visible("Replaying line {line}"))
    expect saved_turns(second).size == ambush.size + 1
  }

  wait(10s)
  expect saved_turns(second).size == ambush.size + 2
  expect status(first).starts_with("Your turn.") and written_orders(second) == written_orders(first)
}

test "the goose gives the same answer if the tab that was replaying is closed" {
  alone = rewrite_ambush()
  wait(15s)
  expected = (saved_turns(alone), written_orders(alone))
  alone.close()

  first = rewrite_ambush()
  wait(250ms)
  second = open_tab("/")
  wait(each(250ms, 2s))
  first.close()
  wait(15s)
  expect (saved_turns(second), written_orders(second)) == expected
}

// A tab, and the words that were last seen on its yard.
data Watched { tab: BrowserTab, label: Text = "" }

// Expects that a replay either is where it was, or has gone on to its very next line.
fn Watched.look(edit self, line_count: Int) {
  now = yard_label(@tab)
  if now != @label and @label.cut_last(' ').1?.to_int() is some(line) {
    next = if @label.starts_with("Back to") { line } else { line + 1 }
    if next <= line_count { expect now == "Replaying line {next}" }
  }

  @label = now
}

test "every replay runs to its end, whenever other tabs are opened, reloaded or closed" {
  set_time_limit(2m)

  // In these rounds both sides revise, or just the scribe, or just the goose.
  (turns, keys, line_count) = each(
    (ambush, "q right enter r", 5),
    (ambush, "q ] ] g up enter r", 5),
    (before_ambush[..4].list(), "b up up up enter", 5),
  )
  var rng = random.new(each(0..6))
  var tabs: List<Watched> = [Watched { tab: open_game(turns) }]
  alone = open_apart("alone", turns)
  for tab in [alone, tabs[0].tab] { press_all(tab, keys) }

  for tick in 0..36 {
    wait(500ms)
    for edit watched in tabs { watched.look(line_count) }
    if tick >= 12 { continue }

    at = rng.below(tabs.size)
    match rng.below(5) {
      0 | 1 if tabs.size < 3 => tabs.push(Watched { tab: open_tab("/") })
      2 => {
        tabs[at].tab.reload()
        tabs[at].label = ""
      }
      3 if tabs.size > 1 => tabs.remove(at).tab.close()
      else => {}
    }
  }

  expect saved_turns(alone).size == turns.size + 2
  for watched in tabs {
    expect saved_turns(watched.tab) == saved_turns(alone) and status(watched.tab) == status(alone)
    expect written_orders(watched.tab) == written_orders(alone)
  }
}

test "skipping a replay in either tab brings the goose's answer to both within a second" {
  first = rewrite_ambush()
  wait(250ms)
  tabs = [first, open_tab("/")]
  tabs[each(0, 1)].click("Skip the replay")
  wait(1s)
  for tab in tabs { expect status(tab).starts_with("The goose rewrites line 2!") }
}

test "changing the opponent neither ends a replay nor starts it again" {
  first = rewrite_ambush()
  tabs = [first, open_tab("/")]
  wait(1500ms)
  for line in 1..=5 {
    change_to(tabs[line % 2], ["The Gosling", "The Goose"][line % 2])
    wait(50ms)
    for tab in tabs { expect yard_label(tab) == "Replaying line {line}" }
    wait(500ms)
  }
}

test "a skip still brings the answer to both tabs if the opponent is changed just after it" {
  first = rewrite_ambush()
  tabs = [first, open_tab("/")]
  first.click("Skip the replay")
  change_to(tabs[each(0, 1)], "The Goose")
  wait(1s)
  for tab in tabs { expect status(tab).starts_with("The goose rewrites") }
}

test "a tab that's behind goes on to the goose's answer when its replay ends or is skipped" {
  first = rewrite_ambush()
  wait(3s)
  late = open_tab("/")
  wait(2500ms)
  expect yard_label(first) == "Back to line 2" and yard_label(late) == "Replaying line 3"
  expect written_orders(late)[1] == "Gold piece, one step west."

  if each(true, false) { late.click("Skip the replay") } else { wait(2s) }
  expect yard_label(late) == "Back to line 2" and written_orders(late) == written_orders(first)
  expect becomes_true(5s, () => yard_label(late) == "Replaying line 5")
}

test "the scribe's turn or a new game in another tab ends a replay" {
  replaying = open_game(before_ambush)
  wait(1s)
  other = open_tab("/")
  expect yard_label(replaying) == "Back to line 2" and yard_label(other) == ""
  labels: List<Str> = each(["Gray piece, one step north"], ["New game", "Begin"])
  click_all(other, labels)
  wait(100ms)
  expect yard_label(replaying) == "" and written_orders(replaying) == written_orders(other)
}

test "a revision for a game that has moved on unheard is neither made nor replayed" {
  tab = open_game(ambush)
  press_all(tab, "q right enter")
  tab.store(:local, storage_key, "\{}", is_heard: false)
  tab.press("r")
  expect written_orders(tab) == [] and status(tab).starts_with("Your turn.")
  expect tab.count(css(".yard-label")) == 0
}

test "a tab that's behind names a new bird at once, and later shows the last one's answer" {
  first = open_game(squandered[..22], opponent: :goose)
  click_all(first, ["Revise line 1", "Gray piece, three steps north", "Rewrite history"])
  wait(5s)
  behind = open_tab("/")
  expect becomes_true(10s, () => written_orders(first).size == 19)
  change_to(behind, "The Gosling")
  expect named_bird(behind) == "The Gosling" and written_orders(behind).size == 18
  expect yard_label(behind).starts_with("Replaying line")

  expect becomes_true(10s, () => yard_label(behind) == "")
  for tab in [first, behind] {
    expect named_bird(tab) == "The Gosling"
    expect written_orders(tab)[18..] == ["Red piece, one step south."]
  }
}
