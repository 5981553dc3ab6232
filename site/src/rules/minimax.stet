// What the search is meant to find, said as plainly as possible. None of this is ever run, and it
// shares no code with the search, which is proved to agree with it.
import ./board { Board, squares_held }
import ./game { Game, Turn, record_lines }
import ./history { replayed }
import ./order { Piece, Side }

// What a board is worth to one side, in tenths of a square.
pub spec fn board_standing(board: Board, side: Side, lines_left: Int) -> Int {
  lead = squares_held(board, side) - squares_held(board, side.rival())
  if lines_left == 0 {
    return 10 * lead + if lead > 0 { 10_000 } else if lead < 0 { -10_000 } else { 0 }
  }

  10 * lead + (survivors(board, side) - survivors(board, side.rival())) * 2 * lines_left
}

spec fn survivors(board: Board, side: Side) -> Int {
  Piece.all.count(piece => board.place(piece) is not none and piece.side == side)
}

// What a game is worth to one side as it stands, which goes by the replay of its whole record.
pub spec fn standing(game: Game, side: Side) -> Int {
  claim -20_000 < result < 20_000

  // No lead and no number of pieces comes near to a win, or makes up for a loss.
  claim if game.outcome() is some(:won(winner)) {
    if winner == side { result > 10_000 } else { result < -10_000 }
  } else {
    -1000 < result < 1000
  }

  orders = game.history.orders
  board_standing(replayed(game.history.yard, orders), side, record_lines - orders.size)
}

// What a turn is worth to the side that takes it, looking `depth` turns ahead, when each side
// always makes the reply that's worst for the other.
pub spec fn true_worth(game: Game, turn: Turn, depth: Int) -> Int {
  decreases (max(depth, 0), 0)
  claim -20_000 < result < 20_000

  if not game.allows(turn) { return 0 }
  next = game.after(turn)
  if depth <= 1 or next.turns().is_empty() { return standing(next, game.mover) }
  -greatest_worth(next, next.turns(), depth - 1)
}

pub spec fn greatest_worth(game: Game, turns: [Turn], depth: Int) -> Int {
  decreases (max(depth, 0), 1 + turns.size)
  claim -20_000 < result < 20_000 or turns.is_empty()
  claim every turn in turns { true_worth(game, turn, depth) <= result }
  claim turns.is_empty() or any turn in turns { true_worth(game, turn, depth) == result }

  last = turns.last() else return -20_000
  max(greatest_worth(game, turns[..turns.size - 1], depth), true_worth(game, last, depth))
}

// There's nothing to look ahead to after the last line.
pub proof fn last_line_is_final(game: Game, turn: Turn, depth: Int) {
  claim if game.allows(turn) and game.after(turn).is_over() {
    true_worth(game, turn, depth) == standing(game.after(turn), game.mover)
  }
}

// A turn that's worth as much as a win doesn't lose, either at once or to the rival's reply.
pub proof fn winning_worth_is_safe(game: Game, turn: Turn, depth: Int, reply: Turn) {
  require game.allows(turn) and true_worth(game, turn, depth) > 1000

  spec next = game.after(turn)
  claim not next.is_over() or next.outcome() == :won(game.mover)
  claim not next.allows(reply) or next.after(reply).outcome() != :won(next.mover)

  last_line_is_final(game, turn, depth)
  last_line_is_final(next, reply, depth - 1)
}
