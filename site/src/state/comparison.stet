// Which two histories are shown side by side, and at which line.
import ../rules/revision { Revision }
import ./going_over
import ./hand
import ./replay
import ./session

var chosen: Int? = none
var cursor: Int? = none

// Revisions are numbered from 0, and the latest is shown unless another has been chosen.
pub live number: Int = @chosen else session.revisions.size - 1

// Until a draft has an order, its two histories are the same.
pub live revision: Revision? = if hand.draft is some(draft) {
  history = session.game.history
  hand.proposal else Revision(history, draft.line, history.orders[draft.line])
} else {
  session.revisions.get(@number)
}

pub live lines_played: Size = {
  size = @revision?.after.size() else 0
  (replay.lines_played else @cursor else size).clamp(0, size)
}

task follow_latest {
  restart on session.revisions.size,
    hand.draft?.line,
    going_over.review?.count,
    session.retried_turn

  @chosen = none
  @cursor = none
}

pub fn choose(number: Int) {
  replay.skip()
  @chosen = number
  @cursor = none
}

pub fn move_to(lines_played: Int) {
  replay.skip()
  @cursor = lines_played
}
