import ./board { Board }
import ./helpers { game_after, game_by_picks, turn }
import ./yard { Yard }

// Plain minimax, with no pruning, which replays every record from its first line.
fn plain_worth(game: Game, first: Turn, depth: Int) -> Int {
  next = game.after(first)
  if depth > 1 and not next.is_over() {
    return -(next.turns().map(reply => plain_worth(next, reply, depth - 1)).max()
      else panic("no reply"))
  }

  var board = Board(next.history.yard)
  for order in next.history.orders { board.obey(order) }
  board_worth(board, game.mover, next.lines_left())
}

fn expect_plain_answers(game: Game, depth: Depth) {
  found = survey(game, depth, 7)
  orders = game.turns().filter(next => next is :write(_))
  revisions = game.turns().filter(next => next is :revise(_, _))
  expect (found.order_count, found.revision_count) == (orders.size, revisions.size)
  for (best, turns) in [(found.best_order, orders), (found.best_revision, revisions)] {
    expect best?.worth == turns.map(next => plain_worth(game, next, depth)).max()
    if best is some(finding) {
      expect finding.worth == plain_worth(game, finding.turn, depth)
    }
  }
}

fn sample_game(yard: Yard, turn_count: Int) -> Game {
  var rng = random.new(turn_count)
  game_by_picks(yard, List.filled_by(turn_count, _ => u16(rng.below(1000))))
}

test "the search agrees with plain minimax at every stage of a game" {
  set_time_limit(2m)
  for turn_count in 0..=26 {
    game = sample_game(Yard.all[turn_count % 3], turn_count)
    expect_plain_answers(game, 1)
    expect_plain_answers(game, 2)
    if turn_count % 4 == 0 { expect_plain_answers(game, 3) }
  }
}

// Games that are picked at random soon run out of ink, so this one mostly writes.
fn endgame(seed: Int, lines_left: Int) -> Game {
  var game = Game(Yard.all[seed % 3]), rng = random.new(seed)
  while game.lines_left() > lines_left {
    may_revise = rng.below(4) == 0
    turns = game.turns().filter(next => may_revise or next is :write(_))
    game = game.after(turns[rng.below(turns.size)])
  }

  game
}

test "the search agrees with plain minimax when the quill is used in the last lines" {
  set_time_limit(2m)
  for lines_left in 1..=2 {
    games = List
      .filled_by(12, seed => endgame(seed, lines_left))
      .filter(game => game.turns().any(next => next is :revise(_, _)))
    expect games.size >= 3
    for game in games { expect_plain_answers(game, 2) }
  }
}

test "a revision is judged by where the whole record ends, and not by its own line" {
  // Line 2 can't capture anything itself. But if it puts gold on the scribe's column, then line 4
  // lands on blue, which blots line 5.
  game = game_after(:rickyard, [
    "blue 2 north", "gold 1 south", "gray 1 north", "gold 3 south", "blue 3 north",
  ])
  expect survey(game, 1, 0).best_revision?.turn == turn("2: gold 1 west")
}

test "a board is worth its lead, and its spare pieces while there are lines to use them" {
  board = game_after(:rickyard, ["blue 1 east", "gold 3 south", "blue 2 north"]).board()
  expect (board.score(:scribe), board.score(:goose)) == (6, 5)
  expect board_worth(board, :scribe, 17) == 10 + 34 and board_worth(board, :goose, 1) == -12
  expect board_worth(board, :scribe, 0) == 10_010 and board_worth(board, :goose, 0) == -10_010
}

test "vanity tips a close choice toward a revision" {
  (order, revision) = (turn("red 1 south"), turn("2: red 2 south"))
  found = Survey {
    order_count: 1,
    revision_count: 1,
    best_order: Finding { turn: order, worth: 30 },
    best_revision: Finding { turn: revision, worth: 20 },
  }

  expect found.choice() == order and found.choice(vanity: 10) == order
  expect found.choice(vanity: 11) == revision
}
