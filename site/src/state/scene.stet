// The moment of history that the page is showing.
import ../rules/board { Board }
import ../rules/history { History }
import ../rules/revision { Revision }
import ./hand
import ./session

// The yard shows the present, unless it has been wound back to a line that's being redrafted.
pub live lines_played: Size = hand.draft?.line else session.game.history.size()
pub live board: Board = session.game.history.board_after(@lines_played)

// The record shows what a draft would make of it, and marks what the latest revision changed.
pub live record: History = hand.proposal?.after else session.game.history

pub live marked: Revision? = if hand.draft is none {
  session.revisions.last()
} else {
  hand.proposal
}
