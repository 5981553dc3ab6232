// A written record of orders, together with what comes of replaying it.
import ./board { Board, Fate }
import ./order { Order }
import ./yard { Yard }

// What the record means: begin with a fresh yard, and obey each order that's possible, in turn.
pub spec fn replayed(yard: Yard, orders: [Order]) -> Board {
  last = orders.last() else return Board(yard)
  replayed(yard, orders[..orders.size - 1]).after(last)
}

// Lines are counted from 0. Nothing remembers that an order was blotted, so there's nothing to
// forget when a revision makes it possible again.
pub type History {
  pub readonly yard: Yard,
  pub readonly orders: List<Order>,
  // The board before each line, and then the board after the last.
  boards: List<Board>,
}
  claim @boards.size == @orders.size + 1
  claim every count in 0..=@orders.size { @boards[count] == replayed(@yard, @orders[..count]) }

pub fn History.new(yard: Yard) -> History { History { yard, orders: [], boards: [Board(yard)] } }

pub fn History.size(self) -> Size { @orders.size }

// The board as it stands when the first `count` lines have been replayed.
pub fn History.board_after(self, count: Size) -> read Board {
  require count <= @orders.size
  claim result == replayed(@yard, @orders[..count])

  @boards[count]
}

pub fn History.board(self) -> read Board {
  claim result == replayed(@yard, @orders)

  @boards[@orders.size]
}

pub fn History.fate(self, line: Size) -> Fate {
  require line < @orders.size
  claim result == replayed(@yard, @orders[..line]).fate(@orders[line])

  @boards[line].fate(@orders[line])
}

pub fn History.write(edit self, order: Order) {
  claim @yard == old @yard and @orders == old @orders + [order]

  @boards.push(@board().after(order))
  @orders.push(order)
}

// The history in which one line reads differently, and every later line has been replayed.
pub fn History.rewritten(self, line: Size, order: Order) -> History {
  require line < @orders.size
  claim result.yard == @yard and result.orders == @orders.with_item_at(line, order)

  var revised = History { yard: @yard, orders: @orders[..line], boards: @boards[..line + 1] }
  revised.write(order)
  for later in @orders[line + 1..] { revised.write(later) }
  revised
}

// The board that `rewritten` ends with. A search asks for thousands of these, so it keeps none of
// the boards along the way.
pub fn History.board_if_rewritten(self, line: Size, order: Order) -> Board {
  require line < @orders.size
  claim result == replayed(@yard, @orders.with_item_at(line, order))

  var board = @boards[line].after(order)
  for later in line + 1..@orders.size {
    // The board is the replay of the amended record so far.
    invariant board == replayed(@yard, @orders.with_item_at(line, order)[..later])

    board.obey(@orders[later])
  }

  board
}

// Putting a line back as it was restores every later line, whatever had been blotted meanwhile.
pub proof fn blots_leave_no_trace(history: History, line: Size, order: Order, later: Size) {
  require line < history.orders.size and later < history.orders.size

  spec restored = history.rewritten(line, order).rewritten(line, history.orders[line])
  claim restored.fate(later) == history.fate(later) and restored.board() == history.board()
}
