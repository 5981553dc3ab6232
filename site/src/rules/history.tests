import ./helpers { order, picture }

fn history_of(yard: Yard, orders: [Order]) -> History {
  var history = History(yard)
  for each_order in orders { history.write(each_order) }
  history
}

fn blotted_lines(history: History) -> List<Int> {
  List.filled_by(history.size(), line => line).filter(line => history.fate(line).is_blotted())
}

fn skirmish() -> History {
  lines = [
    "blue 1 north", "gold 3 south", "blue 2 north", "gold 1 west", "gray 3 north", "gold 2 west",
  ]
  history_of(:rickyard, lines.map(words => order(words)))
}

test "later orders are replayed from wherever a revision leaves their piece" {
  revised = skirmish().rewritten(0, order("blue 1 west"))
  expect picture(revised.board()) == [".G.g.G", "...g..", "S#.g..", "sSGg#.", "ss....", "sss.S."]
  expect blotted_lines(revised) == [5] and revised.fate(5) == :blotted(:piece(:blue))
}

test "a revision that captures a piece blots its later orders, and another brings them back" {
  history = skirmish().rewritten(2, order("blue 1 east"))
  expect blotted_lines(history) == []

  ambush = history.rewritten(0, order("blue 2 north")).rewritten(2, order("blue 1 east"))
  expect blotted_lines(ambush) == [3, 5]
  expect ambush.fate(2) == :captures(:gold) and ambush.fate(3) == :blotted(:captured)

  escape = ambush.rewritten(1, order("gold 1 south"))
  expect blotted_lines(escape) == []
  expect escape.board().place(:gold) == 6
}

test "a rewritten history is the one that would have been written afresh" (
  yard: Yard,
  earlier: List<Order>,
  struck: Order,
  amended: Order,
  later: List<Order>,
) {
  history = history_of(yard, earlier + [struck] + later)
  afresh = history_of(yard, earlier + [amended] + later)
  expect history.rewritten(earlier.size, amended) == afresh
  expect history.board_if_rewritten(earlier.size, amended) == afresh.board()
  expect afresh.rewritten(earlier.size, struck) == history
}
