import ./helpers { game_after, game_by_picks, order, turn }

test "the scribe writes first, and the goose has the quill" {
  game = Game(:rickyard)
  expect game.mover == :scribe and game.quill == :goose and game.ink_left() == 6
  expect game.turns().size == 4 + 5 + 3  // Those are for gray, blue and plum.
  expect not game.allows(turn("gold 1 south")) and not game.allows(turn("gray 1 west"))
}

test "a revision takes a turn and a drop of ink, but no line, and hands the quill over" {
  var game = game_after(:rickyard, ["blue 2 north", "gold 3 south", "gray 1 north"])
  game.play(turn("2: red 1 south"))
  expect game.history.orders == [order("blue 2 north"), order("red 1 south"), order("gray 1 north")]
  expect game.mover == :scribe and game.quill == :scribe
  expect game.ink_left() == 5 and game.lines_left() == 17
}

test "only the quill's holder may revise, and only a line of their own" {
  expect not game_after(:rickyard, ["blue 2 north", "gold 3 south"]).allows(turn("1: blue 1 north"))

  var game = game_after(:rickyard, ["blue 2 north", "gold 3 south", "gray 1 north"])
  for words in ["1: red 1 south", "2: blue 1 north", "2: gold 3 south", "4: red 1 south"] {
    expect game.play(turn(words)) fails Refused {}
  }
}

test "a revision has to be possible at its own line, whatever is possible now" {
  game = game_after(:rickyard, ["blue 2 north", "gold 3 south", "gray 1 north"])
  expect game.allows(turn("gold 1 north")) and not game.allows(turn("2: gold 1 north"))
  expect game.allows(turn("2: gold 1 east")) and not game.allows(turn("gold 1 east"))
}

test "the ink runs out after six revisions" {
  var game = game_after(:rickyard, ["blue 2 north", "gold 3 south", "gray 1 north"])
  for steps in [1, 2, 1] {
    game.play(turn("2: gold {steps} south"))
    game.play(turn("1: blue {steps} north"))
  }

  expect game.ink_left() == 0 and game.mover == game.quill
  expect game.turns().all(next => next is :write(_))
}

test "a side that has lost every piece writes orders that are blotted from the start" {
  var game = game_after(:rickyard, [
    "plum 1 east", "white 2 south", "plum 3 north", "gold 3 south", "plum 2 north",
    "gold 1 west", "blue 2 north", "red 1 east",
  ])
  expect not game.is_stuck()
  game.play(turn("plum 3 west"))
  expect game.is_stuck()
  game.play(turn("white 1 north"))
  expect game.history.fate(9) == :blotted(:captured)
}

test "every game ends, when its twentieth line is written" (yard: Yard, picks: [u16; 26]) {
  game = game_by_picks(yard, picks)
  expect game.history.size() == 20 and game.outcome() is not none
  expect game.turns().is_empty()
}

test "a quill that isn't used passes on after three of its holder's turns" {
  var game = Game(:rickyard), holders = List<(Side, Int)>()
  for words in [
    "gray 1 north", "red 1 south", "gray 1 north", "red 1 west", "gray 1 south", "red 1 north",
    "gray 1 south", "red 1 east", "1: gray 2 north",
  ] {
    game.play(turn(words))
    holders.push((game.quill, game.loan_left))
  }

  expect holders == [
    (:goose, 3), (:goose, 2), (:goose, 2), (:goose, 1), (:goose, 1), (:scribe, 3),
    (:scribe, 2), (:scribe, 2), (:goose, 3),
  ]
  expect game.ink_left() == 5
}
