// The two sides, their pieces, and the orders that can be written for them.
import ./yard { Direction, Square, Steps, max_steps }

pub type Side = scribe | goose

pub fn Side.rival(self) -> Side {
  claim result != self

  if self == :scribe { :goose } else { :scribe }
}

pub table Piece | side: Side | home: Square {
  gray          | :scribe    | 30
  blue          | :scribe    | 32
  plum          | :scribe    | 34
  white         | :goose     | 5
  gold          | :goose     | 3
  red           | :goose     | 1
}

pub const piece_count = 6

// An order never names a square, so its meaning depends on every line above it.
pub data Order { piece: Piece, steps: Steps, direction: Direction }

pub fn Order.side(self) -> Side { @piece.side }

// Every order that a side could put into words, whether or not it could be obeyed.
pub fn all_orders(side: Side) -> List<Order> {
  claim every order: Order { result.has(order) == (order.side() == side) }

  var orders = List<Order>()
  for piece in Piece.all {
    if piece.side != side { continue }
    for direction in Direction.all {
      for steps in 1..=max_steps { orders.push(Order { piece, steps, direction }) }
    }
  }

  orders
}
