// How the record and the page put things into words.
import ./rules/board { Board, Fate }
import ./rules/game { Turn }
import ./rules/order { Order }
import ./rules/revision { Revision }
import ./rules/search { Survey }
import ./rules/verdict { Cost }
import ./rules/yard { Steps }

pub table steps_text(steps: Steps) -> Str {
  1 => "one step"
  2 => "two steps"
  3 => "three steps"
}

pub fn capitalized(name: Str) -> Text { "{name[..1].upper_ascii()}{name[1..]}" }

// An order as the record has it, such as "Gray piece, two steps north".
pub fn order_text(order: Order) -> Text {
  "{capitalized(order.piece.name)} piece, {steps_text(order.steps)} {order.direction.name}"
}

// An order, or a revision such as "Rewrite line 5 as Gray piece, two steps north".
pub fn turn_text(turn: Turn) -> Text {
  match turn {
    :write(order) => order_text(order)
    :revise(line, order) => "Rewrite line {line + 1} as {order_text(order)}"
  }
}

pub fn cost_text(cost: Cost) -> Text {
  match cost {
    :sure_win => "a sure win passed up"
    :tenths(tenths) => "costs {tenths / 10}.{tenths % 10} squares"
  }
}

// The note in the margin beside an order. One that simply walks needs none.
pub fn fate_text(fate: Fate) -> Text? {
  match fate {
    :walks => none
    :captures(victim) => "captures {victim.name}"
    :blotted(:captured) => "was captured"
    :blotted(:fence) => "hits the fence"
    :blotted(:obstacle(:pond)) => "hits the pond"
    :blotted(:obstacle(:haystack)) => "hits the hay"
    :blotted(:obstacle(:tree)) => "hits a tree"
    :blotted(:piece(other)) => "{other.name} blocks it"
  }
}

pub fn score_text(board: Board) -> Text {
  "you {board.score(:scribe)}, goose {board.score(:goose)}"
}

pub fn signed(number: Int) -> Text {
  if number > 0 { "+{number}" } else if number < 0 { "−{-number}" } else { "0" }
}

// What comes of a revision, such as "2 lines blotted, 1 line restored, gold captured".
pub fn fallout_text(revision: Revision) -> Text {
  (blotted, returned) = (revision.count(:blotted), revision.count(:returned))
  var parts = List<Text>()
  if blotted > 0 { parts.push("{blotted.with_noun("line", "lines")} blotted") }
  if returned > 0 { parts.push("{returned.with_noun("line", "lines")} restored") }
  for piece in revision.pieces_lost() { parts.push("{piece.name} captured") }
  for piece in revision.pieces_saved() { parts.push("{piece.name} saved") }
  if parts.is_empty() { "no later line blotted or restored" } else { parts.join(", ") }
}

// How much a search covered, such as "14 orders and 87 revisions".
pub fn effort_text(survey: Survey) -> Text {
  orders = survey.order_count.with_noun("order", "orders")
  if survey.revision_count == 0 { return orders }
  "{orders} and {survey.revision_count.with_noun("revision", "revisions")}"
}
