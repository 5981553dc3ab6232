// What the page is doing. It's worked out here alone, and the views and the keys go by it.
import ../rules/game { Outcome }
import ../rules/order { Order }
import ../rules/revision { Revision }
import ./going_over { Review }
import ./hand { Draft }
import ./replay
import ./session

// The last three are the scribe's turn.
pub type Phase =
  | review(Review)
  | finished(Outcome)
  | replay(revision: Revision, lines_played: Size)
  | gooses_turn
  | draft(Draft)
  | hopeless(Order)
  | choosing

pub live now: Phase = if going_over.review is some(review) {
  :review(review)
} else if session.game.outcome() is some(outcome) {
  :finished(outcome)
} else if replay.lines_played is some(count) and session.revisions.last() is some(revision) {
  :replay(revision, count)
} else if session.is_gooses_turn {
  :gooses_turn
} else if hand.draft is some(draft) {
  :draft(draft)
} else if hand.hopeless is some(order) {
  :hopeless(order)
} else {
  :choosing
}

pub live is_review = @now is :review(_)

// The yard shows an earlier moment than the present.
pub live is_wound_back = @now is :review(_) | :replay(_, _) | :draft(_)

// The game has begun, and hasn't ended.
pub live is_mid_game = @now is not :review(_) | :finished(_) and not session.turns.is_empty()
