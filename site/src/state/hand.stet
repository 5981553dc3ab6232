// What the scribe is in the middle of doing: the piece in hand, and the order being pointed at.
import ../rules/order { Order, Piece, all_orders }
import ./session

var picked: Piece? = none
var pointed: Order? = none

// The orders that the scribe can give just now.
pub live options: List<Order> = if session.is_scribes_turn {
  all_orders(:scribe).filter(order => session.game.board().allows(order))
} else {
  []
}

// There's always a piece in hand, as long as any can move.
pub live piece: Piece? = if @options.any(order => order.piece == @picked) {
  @picked
} else {
  @options.first()?.piece
}

pub live aim: Order? = @options.first_where(order => order == @pointed and order.piece == @piece)

pub fn pick(piece: Piece) { @picked = piece }
pub fn point_at(order: Order?) { @pointed = order }

pub fn give(order: Order) {
  @picked = order.piece
  @pointed = none
  session.play(:write(order))
}

// With no possible order, the scribe still has to fill the line.
pub fn give_hopeless_order() { give(Order { piece: :gray, steps: 1, direction: :north }) }
