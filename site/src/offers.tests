// The scribe can take on the page every turn that the rules allow, and no other.
import test_tabs { BrowserTab, css, role, wait }
import ./pages { hopeless_order, open_game, save_game, saved_turns }
import ./rules/helpers { game_after }
import ./rules/order { all_orders }
import ./rules/samples { ambush, pacing, rout }
import ./words

with test_tabs

// The orders on the yard's squares, with each piece in hand in turn.
fn offered_orders(tab: BrowserTab) -> List<Text> {
  var offered = List<Text>()
  for grip in 1..=tab.count(css(".grip")) {
    tab.click(css(":nth-child({grip} of .grip)"))
    for target in 1..=tab.count(css(".target")) {
      offered.push(tab.name_of(css(":nth-child({target} of .target)")))
    }
  }

  offered
}

test "the yard offers just the possible orders and revisions" {
  turns = each([], ambush, pacing(6), rout, rout + ["blue 3 north", "red 1 south"])
  (tab, game) = (open_game(turns), game_after(:rickyard, turns))
  expect (hopeless_order(tab) is not none) == game.is_stuck()

  var offered = offered_orders(tab)
  for line in 1..=game.history.size() {
    if tab.count(role(:button, "Revise line {line}")) == 0 { continue }
    tab.click("Revise line {line}")
    expect hopeless_order(tab) is none
    offered.append(offered_orders(tab).map(order => "{line}: {order}"))
  }

  var allowed = List<Text>()
  for turn in game.turns() {
    match turn {
      :write(order) => if not game.is_stuck() { allowed.push(words.order_text(order)) }
      :revise(line, order) => allowed.push("{line + 1}: {words.order_text(order)}")
    }
  }

  expect offered.sorted() == allowed.sorted()
}

test "each of the 36 hopeless orders can be put on show and written" {
  set_time_limit(2m)
  orders = all_orders(:scribe)
  expect orders.size == 36

  tab = open_game(rout)
  for order in orders {
    for part in [
      "{order.piece.name} piece",
      "{words.steps_text(order.steps)}",
      "{order.direction.name}",
    ] {
      tab.click(words.capitalized(part))
    }

    expect hopeless_order(tab) == "{words.order_text(order)}."
    tab.click("Write a hopeless order")
    expect saved_turns(tab)[rout.size..] == [:write(order)]
    save_game(tab, rout)
    wait(100ms)
  }
}
