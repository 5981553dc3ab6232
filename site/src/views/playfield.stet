// The yard in play, with buttons laid over the pieces and the squares that they can reach.
import ../rules/order { Order, Piece }
import ../rules/revision { Revision }
import ../rules/yard { Square }
import ../state/hand
import ../state/phase
import ../state/scene
import ../state/scrolling
import ../state/session
import ../words
import ./farmyard { Farmyard, Trail }

pub view Playfield() {
  live is_routed =
    Piece.all.all(piece => piece.side == :goose or session.game.board().place(piece) is none)

  <div
    id={scrolling.yard_id}
    class="playfield"
    class.routed={@is_routed}
    class.reviewed={phase.is_review}
    class.past={phase.is_wound_back}
  >
    <Farmyard board={scene.board} label="The yard: {words.score_text(scene.board)}">
      <Trails/>
    </Farmyard>
    <div class="squares">
      for piece in Piece.all {
        if not hand.can_move(piece) { continue }
        square = scene.board.place(piece) else continue
        <Grip piece={piece} square={square}/>
      }
      for order in hand.options key (order.piece, order.direction, order.steps) {
        if order.piece != hand.piece { continue }
        square = scene.board.square_along(order, order.steps) else continue
        <Target order={order} square={square}/>
      }
    </div>
    match phase.now {
      :draft(draft) => <p class="yard-label">"The yard before line {draft.line + 1}"</p>
      :replay(revision, count) => <p class="yard-label">
        if count == revision.line { "Back to line {count + 1}" } else { "Replaying line {count}" }
      </p>
      else => {}
    }
    if session.retried_turn is some(number) {
      <p class="retry-label">"Second try, from turn {number}"</p>
    }
  </div>
}

view Trails() {
  live history = session.game.history

  match phase.now {
    :draft(draft) => <Trail
      board={scene.board}
      order={@history.orders[draft.line]}
      is_struck={true}
    />
    :replay(revision, count) if count == revision.line => {
      <Trail board={scene.board} order={revision.struck()} is_struck={true}/>
      <Trail board={scene.board} order={revision.amended()}/>
    }
    else => if hand.aim is none and scene.lines_played > 0 {
      last = scene.lines_played - 1
      <Trail board={@history.board_after(last)} order={@history.orders[last]}/>
    }
  }
  if hand.aim is some(order) { <Trail board={scene.board} order={order}/> }
}

view Grip(piece: Piece, square: Square) {
  <button
    class="grip plain"
    style.grid-column={yard.column(square) + 1}
    style.grid-row={yard.row(square) + 1}
    aria-label="{words.capitalized(piece.name)} piece"
    aria-pressed={hand.piece == piece}
    on.click={hand.pick(piece)}
  ></button>
}

// A square shows the steps that it takes to reach. In a draft, it shows what the whole replay would
// do to the scribe's lead.
view Target(order: Order, square: Square) {
  live swing = hand.draft.map(draft => Revision(session.game.history, draft.line, order).swing())

  <button
    id={hand.target_id(order)}
    class="target plain"
    class.capture={scene.board.fate(order) is :captures(_)}
    class.gain={(@swing else 0) > 0}
    class.loss={(@swing else 0) < 0}
    style.grid-column={yard.column(square) + 1}
    style.grid-row={yard.row(square) + 1}
    aria-label={words.order_text(order)}
    aria-pressed={hand.draft.map(draft => draft.order == order)}
    on.pointerenter={hand.point_at(order)}
    on.pointerleave={hand.point_at(none)}
    on.focus={hand.point_at(order)}
    on.blur={hand.point_at(none)}
    on.click={hand.choose(order)}
  >
    <span>
      if @swing is some(change) { {words.signed(change)} } else { {order.steps} }
    </span>
  </button>
}
