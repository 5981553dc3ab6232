// Where the pieces stand and who holds each square, and what one order does to that.
import ./order { Order, Piece, Side, piece_count }
import ./yard { Square, Steps, Yard, square_count, square_toward }

// Why an order can't be obeyed.
pub type Hindrance = captured | fence | obstacle(yard.Obstacle) | piece(Piece)

// What becomes of an order when its turn comes.
pub type Fate = walks | captures(Piece) | blotted(Hindrance)

pub fn Fate.is_blotted(self) -> Bool { self is :blotted(_) }

pub type Board {
  pub readonly yard: Yard,
  // A piece that has been captured has no place.
  pub readonly places: [Square?; piece_count],
  pub readonly holders: [Side?; square_count],
}
  // No two pieces share a square.
  claim every a: Piece {
    every b: Piece {
      a == b or @places[Int(a)] is none or @places[Int(a)] != @places[Int(b)]
    }
  }
  // A piece stands on a square that its side holds, and nobody holds an obstacle.
  claim every piece: Piece {
    if @places[Int(piece)] is some(square) { @holders[square] == piece.side }
  }
  claim every square: Square { @yard.is_open(square) or @holders[square] is none }

pub fn Board.new(yard: Yard) -> Board {
  claim result.yard == yard and every piece: Piece { result.place(piece) == piece.home }
  claim every square: Square {
    (result.holders[square] is none) == every piece: Piece { piece.home != square }
  }

  var places: [Square?; piece_count] = [none; piece_count]
  var holders: [Side?; square_count] = [none; square_count]
  for piece in Piece.all {
    places[Int(piece)] = piece.home
    holders[piece.home] = piece.side
  }

  Board { yard, places, holders }
}

pub fn Board.place(self, piece: Piece) -> Square? { @places[Int(piece)] }

pub fn Board.piece_on(self, square: Square) -> Piece? {
  Piece.all.first_where(piece => @place(piece) == square)
}

// Every square that a side holds counts once, whether or not a piece stands on it.
pub spec fn squares_held(board: Board, side: Side) -> Int {
  claim 0 <= result <= square_count
  claim result == board.holders.count(holder => holder == side)

  range_list(0, square_count).count(square => board.holders[square] == side)
}

pub fn Board.score(self, side: Side) -> Int {
  claim result == squares_held(self, side)

  @holders.count(holder => holder == side)
}

// How many more squares a side holds than its rival.
pub fn Board.lead(self, side: Side) -> Int {
  claim result == squares_held(self, side) - squares_held(self, side.rival())

  @score(side) - @score(side.rival())
}

// The square that the order's piece would be on after some of its steps.
pub fn Board.square_along(self, order: Order, step: Steps) -> Square? {
  square_toward(try @place(order.piece), order.direction, step)
}

// The piece may take a step onto open ground that's empty, and its last step onto a rival too.
spec fn is_step_clear(board: Board, order: Order, step: Steps) -> Bool {
  square = board.square_along(order, step) else return false
  board.yard.is_open(square) and every other: Piece {
    board.place(other) != square or (step == order.steps and other.side != order.side())
  }
}

// Whether a step onto a square, or off the yard, runs into this hindrance.
spec fn is_met(board: Board, hindrance: Hindrance, onto: Square?) -> Bool {
  square = onto else return hindrance == :fence
  match hindrance {
    :obstacle(obstacle) => yard.obstacle(board.yard, square) == obstacle
    :piece(piece) => board.place(piece) == square
    :fence | :captured => false
  }
}

pub fn Board.fate(self, order: Order) -> Fate {
  claim result.is_blotted() == any step in 1..=order.steps { not is_step_clear(self, order, step) }
  claim if not result.is_blotted() {
    every piece: Piece {
      (result == :captures(piece)) == (@place(piece) == @square_along(order, order.steps))
    }
  }

  // The reason that's given for a blot is the first thing in the piece's way.
  claim (result == :blotted(:captured)) == (@place(order.piece) is none)
  claim if result is :blotted(hindrance) and hindrance != :captured {
    any step in 1..=order.steps {
      is_met(self, hindrance, @square_along(order, step))
        and not is_step_clear(self, order, step)
        and every earlier in 1..step { is_step_clear(self, order, earlier) }
    }
  }

  if @place(order.piece) is none { return :blotted(:captured) }
  for step in 1..=order.steps {
    square = @square_along(order, step) else return :blotted(:fence)
    if yard.obstacle(@yard, square) is some(obstacle) { return :blotted(:obstacle(obstacle)) }
    other = @piece_on(square) else continue
    if step == order.steps and other.side != order.side() { return :captures(other) }
    return :blotted(:piece(other))
  }

  :walks
}

pub fn Board.allows(self, order: Order) -> Bool { not @fate(order).is_blotted() }

// Carries out an order if it's possible, and otherwise changes nothing.
pub fn Board.obey(edit self, order: Order) {
  spec before = old self
  claim @yard == before.yard
  claim if not before.allows(order) { self == before }

  // The squares that are walked on change hands, and no others.
  claim if before.allows(order) {
    every square: Square {
      is_walked_on = any step in 1..=order.steps { before.square_along(order, step) == square }
      @holders[square] == if is_walked_on { some(order.side()) } else { before.holders[square] }
    }
  }

  // The piece arrives, and the others stay where they are unless it lands on one.
  claim if before.allows(order) {
    end = before.square_along(order, order.steps)
    @place(order.piece) == end and every other: Piece {
      other == order.piece
        or @place(other) == if before.place(other) == end { none } else { before.place(other) }
    }
  }

  // An order never costs its own side a square or gives its rival one, and gains at most a square
  // for each step.
  spec side = order.side()
  claim 0
    <= squares_held(before, side.rival()) - squares_held(self, side.rival())
    <= squares_held(self, side) - squares_held(before, side)
    <= order.steps

  match @fate(order) {
    :blotted(_) => return
    :captures(victim) => @places[Int(victim)] = none
    :walks => {}
  }

  from = @place(order.piece) else panic("a captured piece can't be given a possible order")
  for step in 1..=order.steps {
    invariant 0
      <= squares_held(before, side.rival()) - @holders.count(holder => holder == side.rival())
      <= @holders.count(holder => holder == side) - squares_held(before, side)
      < step

    // The squares that have been stepped on so far have changed hands.
    invariant every square: Square {
      is_walked_on = any taken in 1..step { before.square_along(order, taken) == square }
      @holders[square] == if is_walked_on { some(side) } else { before.holders[square] }
    }

    square =
      square_toward(from, order.direction, step) else panic("a possible order stays in the yard")
    @holders[square] = order.side()
    @places[Int(order.piece)] = square
  }
}

pub fn Board.after(self, order: Order) -> Board {
  var next = copy self
  next.obey(order)
  next
}

// Neither side starts ahead.
pub proof fn starts_level(yard: Yard, side: Side) { claim Board(yard).score(side) == 3 }
