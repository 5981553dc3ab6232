import ./helpers { order, picture }

fn board_after(yard: Yard, orders: [Str]) -> Board {
  var board = Board(yard)
  for words in orders { board.obey(order(words)) }
  board
}

test "each side starts with three pieces, and the squares under them" {
  board = Board(:rickyard)
  expect picture(board) == [".G.G.G", "......", ".#....", "....#.", "......", "S.S.S."]
  expect board.score(:scribe) == 3 and board.score(:goose) == 3
}

test "a piece takes every square that it walks on, even its rival's" {
  board = board_after(:rickyard, ["gold 3 south", "gold 1 south", "blue 3 north", "blue 3 east"])
  expect picture(board) == [".G.g.G", "...g..", ".#sssS", "..sg#.", "..sG..", "S.s.S."]
  expect board.score(:scribe) == 9 and board.score(:goose) == 6
  expect board.lead(:scribe) == 3 and board.lead(:goose) == -3
}

test "ending on a rival's piece captures it, and leaves its other squares alone" {
  before = board_after(:rickyard, ["gold 2 south", "gold 1 west"])
  expect before.fate(order("blue 3 north")) == :captures(:gold)
  after = before.after(order("blue 3 north"))
  expect picture(after) == [".G.g.G", "...g..", ".#Sg..", "..s.#.", "..s...", "S.s.S."]
  expect after.fate(order("gold 1 north")) == :blotted(:captured)
}

test "an order is impossible if anything is in its way" {
  board = board_after(:rickyard, ["gold 3 south", "gold 1 west"])
  expect board.fate(order("gray 1 west")) == :blotted(:fence)
  expect board.fate(order("plum 2 east")) == :blotted(:fence)
  expect board.fate(order("white 1 north")) == :blotted(:fence)
  expect board.fate(order("plum 3 north")) == :blotted(:obstacle(:haystack))
  expect board.fate(order("gray 2 east")) == :blotted(:piece(:blue))
  expect board.fate(order("blue 3 north")) == :blotted(:piece(:gold))
}

test "an impossible order isn't even begun" {
  expect Board(:millpond).after(order("blue 2 north")) == Board(:millpond)
}
