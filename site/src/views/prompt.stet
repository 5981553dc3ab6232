// The words under the yard, which say what's happening and what the scribe can do about it.
import ../rules/board { Board }
import ../rules/game { Outcome }
import ../state/hand
import ../state/session

pub view Prompt() {
  <div class="prompt">
    <p role="status">
      if session.game.outcome() is some(outcome) {
        <Verdict outcome={outcome} board={session.game.board()}/>
      } else if session.is_gooses_turn {
        <strong>"The goose is thinking…"</strong>
      } else if session.game.is_stuck() {
        <strong>"No order of yours is possible."</strong>
        " You must still fill the line, with one that’s blotted from the start."
      } else {
        <strong>"Your turn."</strong>
        " Pick one of your pieces, and then a numbered square."
      }
    </p>
    <div class="row">
      if session.game.is_over() {
        <button class="primary" on.click={session.play_again()}>"Play again"</button>
      } else if session.is_scribes_turn and session.game.is_stuck() {
        <button on.click={hand.give_hopeless_order()}>"Write a hopeless order"</button>
      }
    </div>
  </div>
}

view Verdict(outcome: Outcome, board: Board) {
  (yours, theirs) = (board.score(:scribe), board.score(:goose))

  <strong class="verdict">
    match outcome {
      :won(:scribe) => "You win, {yours} to {theirs}."
      :won(:goose) => "The goose wins, {theirs} to {yours}."
      :drawn => "It’s a draw, at {yours} each."
    }
  </strong>
}
