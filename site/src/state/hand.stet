// What the scribe is in the middle of doing: the piece in hand, the order being pointed at, and any
// revision that's being drafted or hopeless order that's being composed.
import ../rules/game { Turn }
import ../rules/order { Order, Piece, all_orders }
import ../rules/revision { Revision }
import ./scrolling
import ./session

pub data Draft { line: Size, order: Order? = none }

const first_hopeless = Order { piece: :gray, steps: 1, direction: :north }
pub const write_hopeless_id: HtmlName = "write-hopeless"

var picked: Piece? = none
var pointed: Order? = none
var begun: Draft? = none
var composed = first_hopeless

pub live revisable_lines: List<Size> = List
  .filled_by(session.game.history.size(), line => Size(line))
  .filter(line => session.is_scribes_turn and session.game.may_revise(line))

pub live draft: Draft? = if @begun is some(found) and @revisable_lines.has(found.line) {
  found
} else {
  none
}

pub live earlier_line: Size? =
  @revisable_lines.last_where(line => @draft is some(found) and line < found.line)

pub live later_line: Size? =
  @revisable_lines.first_where(line => @draft is some(found) and line > found.line)

// The orders that the scribe can give just now, at the draft's line if there's one.
pub live options: List<Order> = all_orders(:scribe).filter(order => is_option(order))

// There's always a piece in hand, as long as any can move.
pub live piece: Piece? = if @options.any(order => order.piece == @picked) {
  @picked
} else {
  @options.first()?.piece
}

// The order that's being pointed at, or else the one that's been chosen for the draft.
pub live aim: Order? = @options.first_where(order => order == @pointed and order.piece == @piece)
  else @options.first_where(order => order == @draft?.order)

pub live proposal: Revision? = if @draft is some(found) and @aim is some(order) {
  Revision(session.game.history, found.line, order)
} else {
  none
}

// With no possible order, the scribe still has to fill the line, and may write any order at all.
pub live hopeless: Order? = if session.is_scribes_turn
    and @draft is none
    and session.game.is_stuck() {
  @composed
} else {
  none
}

// A draft or a hopeless order is about one position, so it's dropped when that changes.
task drop_stale_choices {
  restart on session.game

  put_down_quill()
  @composed = first_hopeless
}

fn is_option(order: Order) -> Bool {
  session.is_scribes_turn
    and if @draft is some(found) {
      session.game.allows(:revise(found.line, order))
    } else {
      session.game.board().allows(order)
    }
}

pub fn can_move(piece: Piece) -> Bool { @options.any(order => order.piece == piece) }

pub fn pick(piece: Piece) {
  @picked = piece
  if edit @begun is some(found) and found.order?.piece != piece { found.order = none }
}

pub fn point_at(order: Order?) { @pointed = order }

pub fn target_id(order: Order) -> HtmlName { "target-{order.steps}-{order.direction.name}" }

// Puts an order on show and gives its button the focus, so that Enter will choose it.
pub fn reach_for(order: Order) {
  if @hopeless is none {
    pick(order.piece)
    point_at(order)
    Window.focus(target_id(order))
  } else {
    compose(order)
    Window.focus(write_hopeless_id)
  }
}

// A new order is written at once, but a revision waits to be confirmed.
pub fn choose(order: Order) {
  found = @draft else return take_turn(:write(order))
  @picked = order.piece
  @pointed = none
  @begun = Draft { line: found.line, order }
}

pub fn compose(order: Order) { @composed = order }

pub fn give_hopeless_order() {
  if @hopeless is some(order) { take_turn(:write(order)) }
}

pub fn begin_draft(line: Size) {
  @picked = session.game.history.orders.get(line)?.piece
  @pointed = none
  @begun = Draft { line }
  scrolling.show_scores_and_yard()
}

pub fn take_up_quill() {
  if @revisable_lines.first() is some(line) { begin_draft(line) }
}

pub fn put_down_quill() {
  @pointed = none
  @begun = none
}

pub fn confirm_draft() {
  found = @draft else return
  order = found.order else return
  take_turn(:revise(found.line, order))
}

// A turn can't be taken back. So if the page is previewing another order, this only shows the
// turn's own, and it takes a second press to go ahead.
fn take_turn(turn: Turn) {
  order = turn.order()
  if @aim is some(shown) and shown != order { return point_at(order) }
  @picked = order.piece
  put_down_quill()
  session.play(turn)
}
