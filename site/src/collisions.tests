// Saves that collide, because neither tab has yet heard of the other's.
import test_tabs { BrowserTab, wait }
import ./pages { change_to, give, nameplate, open_apart, saved_turns, snapshot, try_turn }
import ./rules/game { Turn }
import ./rules/samples { squandered }

with test_tabs

// Two tabs, in different browsers so that each hears of the other's saves only when it's told.
// `agreed` is what their storage held when they last were.
data Pair { tabs: List<BrowserTab>, agreed: Map<Text, Text> = Map() }

// If both have saved under one key, the later save wins, as it does in a browser.
fn Pair.exchange(edit self, later: Int = 0) {
  var merged = copy @agreed
  for tab in [@tabs[1 - later], @tabs[later]] {
    for key in tab.stored_keys(:local) {
      if tab.stored(:local, key) is some(text) and @agreed.get(key) != text { merged[key] = text }
    }
  }

  for tab in @tabs {
    for key, text in merged {
      if tab.stored(:local, key) != text { tab.store(:local, key, text) }
    }
  }

  @agreed = merged
}

type Answer = order | revision | last_line | repeated

// The first tab writes an order, which the Goose would answer in this way.
fn await_answer(answer: Answer) -> Pair {
  (count, piece, way) = match answer {
    :order => (6, "Blue", "two steps north")
    :revision => (4, "Plum", "one step east")
    :last_line => (24, "Plum", "three steps west")
    :repeated => (26, "Plum", "three steps north")
  }

  tabs = ["one", "two"].map(browser => open_apart(browser, squandered[..count], opponent: :goose))
  var pair = Pair { tabs }
  pair.exchange()
  if answer == :repeated { try_turn(pair.tabs[0], 9) }
  give(pair.tabs[0], piece, way)
  pair
}

test "however a change collides with the goose's answer, it holds and the answer stands" {
  set_time_limit(2m)
  var pair = await_answer(each(Answer.order, :revision, :last_line, :repeated))
  asked = saved_turns(pair.tabs[0])

  // The second tab hears of the order 100 ms late, so the first answers at 0.9 s and it at 1 s.
  wait(100ms)
  pair.exchange()
  (pressed, heard) = each((750ms, 0ms), (750ms, 100ms), (850ms, 100ms))
  wait(pressed)
  change_to(pair.tabs[1], "The Gosling")
  wait(heard)

  var played = Set<List<Turn>>()
  later = each(0, 1)
  for _ in 0..8 {
    for tab in pair.tabs {
      if saved_turns(tab) != asked { played.add(saved_turns(tab)) }
    }

    pair.exchange(later: later)
    wait(250ms)
  }

  expect played.size == 1
  for is_reloaded in [false, true] {
    for tab in pair.tabs {
      if is_reloaded { tab.reload() }
      expect nameplate(tab).starts_with("The Gosling") and played.has(saved_turns(tab))
      expect saved_turns(tab).size == asked.size + 1
    }
  }

  expect snapshot(pair.tabs[0]) == snapshot(pair.tabs[1])
}
