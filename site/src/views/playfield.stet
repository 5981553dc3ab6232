// The yard in play, with buttons laid over the pieces and the squares that they can reach.
import ../rules/order { Order, Piece }
import ../rules/yard { Square }
import ../state/hand
import ../state/session
import ../words
import ./farmyard { Farmyard, Trail }

pub view Playfield() {
  live history = session.game.history
  live board = @history.board()

  <div class="playfield">
    <Farmyard board={@board} label="The yard: {words.score_text(@board)}">
      if hand.aim is some(order) {
        <Trail board={@board} order={order}/>
      } else if @history.orders.last() is some(order) {
        <Trail board={@history.board_after(@history.size() - 1)} order={order}/>
      }
    </Farmyard>
    <div class="squares">
      for piece in Piece.all {
        if not hand.options.any(order => order.piece == piece) { continue }
        square = @board.place(piece) else continue
        <Grip piece={piece} square={square}/>
      }
      for order in hand.options key (order.piece, order.direction, order.steps) {
        if order.piece != hand.piece { continue }
        square = @board.square_along(order, order.steps) else continue
        <Target order={order} square={square} is_capture={@board.fate(order) is :captures(_)}/>
      }
    </div>
  </div>
}

view Grip(piece: Piece, square: Square) {
  <button
    class="grip plain"
    style.grid-column={yard.column(square) + 1}
    style.grid-row={yard.row(square) + 1}
    aria-label="{words.capitalized(piece.name)} piece"
    aria-pressed={hand.piece == piece}
    on.click={hand.pick(piece)}
  ></button>
}

view Target(order: Order, square: Square, is_capture: Bool) {
  <button
    class="target plain"
    class.capture={is_capture}
    style.grid-column={yard.column(square) + 1}
    style.grid-row={yard.row(square) + 1}
    aria-label={words.order_text(order)}
    on.pointerenter={hand.point_at(order)}
    on.pointerleave={hand.point_at(none)}
    on.focus={hand.point_at(order)}
    on.blur={hand.point_at(none)}
    on.click={hand.give(order)}
  >
    <span>{order.steps}</span>
  </button>
}
