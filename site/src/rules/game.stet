// Whose turn it is, who has the quill, and what each side may do to the record.
import ./board { Board, squares_held }
import ./history { History, replayed }
import ./order { Order, Side, all_orders }
import ./yard { Yard }

pub const record_lines = 20
pub const max_revisions = 6

// The quill is only lent, for this many of its holder's turns. Otherwise the best plan would be to
// sit on it, and history would never be revised.
pub const loan_turns = 3

pub type Turn = write(Order) | revise(line: Size, order: Order)

pub fn Turn.order(self) -> Order {
  match self {
    :write(order) | :revise(_, order) => order
  }
}

pub type Outcome = won(Side) | drawn
pub data Refused {}

pub type Game {
  pub readonly history: History,
  pub readonly mover: Side,
  pub readonly quill: Side,
  pub readonly loan_left: Int,
  pub readonly revisions: Int,
}
  claim @history.orders.size <= record_lines
  claim 0 <= @revisions <= max_revisions
  claim 1 <= @loan_left <= loan_turns

pub fn Game.new(yard: Yard) -> Game {
  claim result.history.yard == yard and result.history.orders.is_empty()
  claim result.mover == :scribe and result.quill == :goose
  claim result.loan_left == loan_turns and result.revisions == 0

  Game {
    history: History(yard),
    mover: :scribe,
    quill: :goose,
    loan_left: loan_turns,
    revisions: 0,
  }
}

pub fn Game.board(self) -> read Board {
  claim result == replayed(@history.yard, @history.orders)

  @history.board()
}

pub fn Game.lines_left(self) -> Int { record_lines - @history.size() }
pub fn Game.ink_left(self) -> Int { max_revisions - @revisions }
pub fn Game.is_over(self) -> Bool { @lines_left() == 0 }

pub fn Game.outcome(self) -> Outcome? {
  claim (result is none) == (@history.orders.size < record_lines)
  claim if result is some(outcome) {
    final = replayed(@history.yard, @history.orders)
    every side: Side {
      (outcome == :won(side)) == (squares_held(final, side) > squares_held(final, side.rival()))
    }
  }

  if not @is_over() { return none }
  lead = @board().lead(:scribe)
  if lead > 0 { :won(:scribe) } else if lead < 0 { :won(:goose) } else { :drawn }
}

// A side that has no possible order still has to write one, and that's blotted from the start.
pub fn Game.is_stuck(self) -> Bool {
  claim result == every order: Order { order.side() != @mover or not @board().allows(order) }

  not all_orders(@mover).any(order => @board().allows(order))
}

pub fn Game.may_revise(self, line: Size) -> Bool {
  order = @history.orders.get(line) else return false
  not @is_over() and @quill == @mover and @ink_left() > 0 and order.side() == @mover
}

pub fn Game.allows(self, turn: Turn) -> Bool {
  spec orders = @history.orders
  spec is_movers = orders.size < record_lines and turn.order().side() == @mover
  claim if turn is :write(order) {
    result == (is_movers and (replayed(@history.yard, orders).allows(order) or @is_stuck()))
  }

  claim if turn is :revise(line, order) {
    result
      == (is_movers
        and @quill == @mover
        and @revisions < max_revisions
        and line < orders.size
        and orders[line].side() == @mover
        and orders[line] != order
        and replayed(@history.yard, orders[..line]).allows(order))
  }

  if @is_over() or turn.order().side() != @mover { return false }
  match turn {
    :write(order) => @board().allows(order) or @is_stuck()
    :revise(line, order) => @may_revise(line)
      and order != @history.orders[line]
      and @history.board_after(line).allows(order)
  }
}

// Every turn that the mover may take: first the new orders, and then the revisions.
pub fn Game.turns(self) -> List<Turn> {
  claim every turn: Turn { result.has(turn) == @allows(turn) }

  orders = all_orders(@mover)
  var turns: List<Turn> = orders.map(order => :write(order))
  for line in 0..@history.size() {
    invariant every order in orders { turns.has(:write(order)) }
    invariant every earlier in 0..line {
      every order in orders {
        not @may_revise(earlier) or turns.has(:revise(earlier, order))
      }
    }

    if @may_revise(line) { turns.append(orders.map(order => :revise(line, order))) }
  }

  turns.filter(turn => @allows(turn))
}

pub fn Game.play(edit self, turn: Turn) {
  spec before = old self
  claim succeeds == before.allows(turn)
  claim if fails { self == before } else { @mover == before.mover.rival() }
  claim @history.yard == before.history.yard

  claim if succeeds and turn is :write(order) {
    @history.orders == before.history.orders + [order] and @revisions == before.revisions
  }

  // An unused quill changes hands when its loan runs out, and no sooner.
  claim if succeeds and turn is :write(_) {
    left = before.loan_left - if before.quill == before.mover { 1 } else { 0 }
    (@quill, @loan_left)
      == if left == 0 { (before.quill.rival(), loan_turns) } else { (before.quill, left) }
  }

  claim if succeeds and turn is :revise(line, order) {
    @history.orders == before.history.orders.with_item_at(line, order)
      and before.quill == before.mover
      and @quill == before.mover.rival()
      and @loan_left == loan_turns
      and @revisions == before.revisions + 1
  }

  // Nobody can alter a rival's order, or write one in a rival's name.
  claim every line, order in before.history.orders {
    order.side() == before.mover or @history.orders[line] == order
  }

  claim every line, order in @history.orders {
    order.side() == before.mover or before.history.orders.get(line) == order
  }

  // A revision never ends the game, so the rival always gets to answer it.
  claim if succeeds and turn is :revise(_, _) { not @is_over() }

  if not @allows(turn) { fail Refused {} }
  match turn {
    :write(order) => @history.write(order)
    :revise(line, order) => {
      @history = @history.rewritten(line, order)
      @revisions += 1
    }
  }

  if @quill == @mover {
    if turn is :write(_) and @loan_left > 1 {
      @loan_left -= 1
    } else {
      @quill = @quill.rival()
      @loan_left = loan_turns
    }
  }

  @mover = @mover.rival()
}

// The game after a turn that's known to be allowed.
pub fn Game.after(self, turn: Turn) -> Game {
  require @allows(turn)

  var next = copy self
  next.play(turn) catch _ { panic("the turn was allowed") }
  next
}

// The board that a turn would lead to, which is much quicker to find than the whole game.
pub fn Game.board_after(self, turn: Turn) -> Board {
  require @allows(turn)
  claim result == @after(turn).board()
  claim if turn is :revise(line, order) {
    result == replayed(@history.yard, @history.orders.with_item_at(line, order))
  }

  match turn {
    :write(order) => @board().after(order)
    :revise(line, order) => @history.board_if_rewritten(line, order)
  }
}

// A game that isn't over can always go on.
pub proof fn never_deadlocks(game: Game) {
  claim game.is_over() or any order: Order { game.allows(:write(order)) }

  prove game.is_over() or not game.is_stuck() or game.allows(:write(Order {
    piece: if game.mover == :scribe { :gray } else { :white },
    steps: 1,
    direction: :north,
  }))
}

// Saved games and the search go by `after`, so it has to be `play` and nothing more.
pub fn after_is_play(take game: Game, turn: Turn) -> Bool {
  require game.allows(turn)
  claim succeeds and result

  expected = game.after(turn)
  game.play(turn)
  game == expected
}
