// Looks for good turns, among both new orders and revisions. The goose plays by this, and the
// scribe can ask it for counsel.
import random
import ./board { Board }
import ./game { Game, Turn, never_deadlocks }
import ./minimax { board_standing, standing, true_worth }
import ./order { Piece, Side }

// Worth is counted in tenths of a square.
pub const square_worth = 10
pub const victory_worth = 10_000
const beyond_any_worth = 100_000

pub type Depth = Int where 1 <= it <= 3

pub data Finding { turn: Turn, worth: Int }

pub data Survey {
  order_count: Size,
  revision_count: Size,
  best_order: Finding?,
  best_revision: Finding?,
}

// Weighs every turn that the mover may take, looking `depth` turns ahead. The seed breaks ties.
pub fn survey(game: Game, depth: Depth, seed: Int) -> Survey {
  claim terminates
  claim never panics except ["deep recursion"]
  claim (result.best_order is none) == game.is_over()
  claim if result.best_order is some(best) { best.turn is :write(_) and game.allows(best.turn) }
  claim if result.best_revision is some(best) {
    best.turn is :revise(_, _) and game.allows(best.turn)
  }

  claim if result.best_revision is none {
    every turn: Turn { turn is :write(_) or not game.allows(turn) }
  }

  // Each finding has its true worth, and no other turn of its kind is worth more.
  claim every turn: Turn {
    if game.allows(turn) {
      found = if turn is :write(_) { result.best_order } else { result.best_revision }
      found is some(best)
        and best.worth == true_worth(game, best.turn, depth)
        and true_worth(game, turn, depth) <= best.worth
    }
  }

  claim result.order_count == game.turns().count(turn => turn is :write(_))
  claim result.revision_count == game.turns().count(turn => turn is :revise(_, _))

  proof never_deadlocks(game)
  var turns = game.turns(), rng = random.new(seed)
  rng.shuffle(edit turns)
  orders = turns.filter(turn => turn is :write(_))
  revisions = turns.filter(turn => turn is :revise(_, _))
  Survey {
    order_count: orders.size,
    revision_count: revisions.size,
    best_order: best_of(game, orders, depth),
    best_revision: best_of(game, revisions, depth),
  }
}

// The better of the two findings, when a revision is given `vanity` more than it's worth.
pub fn Survey.choice(self, vanity: Int = 0) -> Turn? {
  claim (result is none) == (@best_order is none)
  claim result is none or result == @best_order?.turn or result == @best_revision?.turn

  // A tie goes to the new order.
  claim if @best_order is some(order) and @best_revision is some(revision) {
    result == if revision.worth - order.worth > -vanity { revision.turn } else { order.turn }
  }

  order = try @best_order
  if @best_revision is some(revision) and revision.worth + vanity > order.worth {
    return revision.turn
  }

  order.turn
}

// What one turn is worth to the side that takes it, looking `depth` turns ahead.
pub fn weigh(game: Game, turn: Turn, depth: Depth) -> Int {
  require game.allows(turn)
  claim result == true_worth(game, turn, depth)

  turn_worth(game, turn, depth, -beyond_any_worth, beyond_any_worth)
}

fn best_of(game: Game, turns: [Turn], depth: Depth) -> Finding? {
  proved require every turn in turns { game.allows(turn) }
  claim (result is none) == turns.is_empty()
  claim if result is some(best) {
    turns.has(best.turn)
      and best.worth == true_worth(game, best.turn, depth)
      and every turn in turns { true_worth(game, turn, depth) <= best.worth }
  }

  var best: Finding? = none
  for turn in turns {
    to_beat = best?.worth else -beyond_any_worth
    worth = turn_worth(game, turn, depth, to_beat, beyond_any_worth)
    if best is none or worth > to_beat { best = Finding { turn, worth } }
  }

  best
}

// What a turn is worth to the side that takes it, if both sides then play their best. This is an
// alpha-beta search, so it's only exact between `floor` and `ceiling`.
fn turn_worth(game: Game, turn: Turn, depth: Depth, floor: Int, ceiling: Int) -> Int {
  proved require game.allows(turn)
  proved require -beyond_any_worth <= floor < ceiling <= beyond_any_worth
  claim -beyond_any_worth <= result <= beyond_any_worth

  spec exact = true_worth(game, turn, depth)
  claim if exact <= floor {
    result <= floor
  } else if exact >= ceiling {
    result >= ceiling
  } else {
    result == exact
  }

  if depth == 1 or ends_game(game, turn) { return worth_at_a_glance(game, turn) }

  next = game.after(turn)
  proof never_deadlocks(next)
  var replies = next.turns()
  if depth > 2 { replies = most_promising_first(next, replies) }

  // The turn is worth what the rival's best reply leaves of it.
  prove every reply in replies { exact <= -true_worth(next, reply, depth - 1) }
  prove any reply in replies { exact == -true_worth(next, reply, depth - 1) }

  var worth = ceiling
  for at, reply in replies {
    // `worth` is what's left after the replies so far, unless that's still above the ceiling.
    invariant floor < worth <= ceiling
    invariant every earlier in replies[..at] { worth <= -true_worth(next, earlier, depth - 1) }
    invariant worth == ceiling or exact <= worth

    worth = min(worth, -turn_worth(next, reply, depth - 1, -worth, -floor))
    if worth <= floor { break }
  }

  worth
}

fn most_promising_first(game: Game, turns: [Turn]) -> List<Turn> {
  proved require every turn in turns { game.allows(turn) }
  claim every turn: Turn { result.has(turn) == turns.has(turn) }

  findings = turns.map(turn => Finding { turn, worth: worth_at_a_glance(game, turn) })
  findings.sorted_by(finding => -finding.worth).map(finding => finding.turn)
}

fn ends_game(game: Game, turn: Turn) -> Bool { turn is :write(_) and game.lines_left() == 1 }

fn worth_at_a_glance(game: Game, turn: Turn) -> Int {
  proved require game.allows(turn)
  claim result == standing(game.after(turn), game.mover)

  lines_left = game.lines_left() - if turn is :write(_) { 1 } else { 0 }
  board_worth(game.board_after(turn), game.mover, lines_left)
}

// A piece is worth less as the lines in which to use it run out.
fn board_worth(board: Board, side: Side, lines_left: Int) -> Int {
  claim result == board_standing(board, side, lines_left)

  lead = board.lead(side)
  if lines_left == 0 {
    return lead.clamp(-1, 1) * victory_worth + lead * square_worth
  }

  spare_pieces = pieces_left(board, side) - pieces_left(board, side.rival())
  lead * square_worth + spare_pieces * 2 * lines_left
}

fn pieces_left(board: Board, side: Side) -> Int {
  Piece.all.count(piece => piece.side == side and board.place(piece) is not none)
}
