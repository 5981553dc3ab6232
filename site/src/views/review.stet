// The controls and the words for stepping through a finished game.
import ../rules/game { Turn }
import ../state/going_over { Review }
import ../state/keys { keep_arrows }
import ../state/owl
import ../state/session
import ../words
import ./lead_chart { TurnChart }

fn position_text(review: Review) -> Text {
  if review.count == 0 { return "Before turn 1" }
  "Turn {review.count} of {review.diary.turns.size}"
}

pub view Stepper(review: Review) {
  <div class="stepper">
    <button disabled={review.count == 0} on.click={going_over.step(-1)}>"Previous turn"</button>
    <b>{position_text(review)}</b>
    <button disabled={review.count == review.diary.turns.size} on.click={going_over.step(1)}>
      "Next turn"
    </button>
    <input
      type="range"
      aria-label="Turn on show"
      aria-valuetext={position_text(review)}
      min="0"
      max={review.diary.turns.size}
      value={Int(review.count)}
      on.input={going_over.show_turn(value)}
      on.keydown={keep_arrows(event)}
    />
  </div>
}

// Whose the turn on show was, and what it did.
pub view PastTurn() {
  if session.turns.last() is some(turn) {
    (whose, who) = if turn.order().side() == :scribe {
      ("yours", "You")
    } else {
      ("the goose’s", "It")
    }
    <strong>"Turn {session.turns.size} was {whose}."</strong>
    " {who} {deed_text(turn)}."
  } else {
    "Nothing has been written yet. Step forward to see each turn as it stood."
  }
}

fn deed_text(turn: Turn) -> Text {
  wording = "“{words.order_text(turn.order())}”"
  if turn is :revise(line, _) and session.revisions.last() is some(revision) {
    return "rewrote line {line + 1} as {wording}, with {words.fallout_text(revision)}"
  }

  history = session.game.history
  deed = "wrote {wording} on line {history.size()}"
  match history.fate(history.size() - 1) {
    :walks => deed
    :captures(victim) => "{deed}, and captured {victim.name}"
    :blotted(_) => "{deed}, which was blotted"
  }
}

pub view Timeline(review: Review) {
  <div class="timeline">
    <TurnChart diary={review.diary} slips={owl.slips else []} count={review.count}/>
  </div>
}
