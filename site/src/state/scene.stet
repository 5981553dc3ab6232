// The moment of history that the page is showing.
import ../rules/board { Board, Fate }
import ../rules/history { History }
import ../rules/revision { Revision }
import ./hand
import ./phase
import ./replay
import ./session

// The yard shows the present, unless it has been wound back for a draft or a replay.
pub live lines_played: Size = match phase.now {
  :draft(draft) => draft.line
  :replay(_, count) => count
  else => session.game.history.size()
}

pub live board: Board = session.game.history.board_after(@lines_played)

// The record shows what a draft would make of it, and marks what the latest revision changed.
pub live record: History = hand.proposal?.after else session.game.history

pub live marked: Revision? = if hand.draft is none {
  session.revisions.last()
} else {
  hand.proposal
}

// Until a replay reaches a line, that line keeps the fate that it had in the old history.
pub fn is_pending(line: Size) -> Bool { replay.lines_played is some(count) and line >= count }

pub fn fate(line: Size) -> Fate {
  if is_pending(line) and @marked is some(revision) and line != revision.line {
    return revision.before.fate(line)
  }

  @record.fate(line)
}
