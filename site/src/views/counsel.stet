// What the owl has to say: its counsel on a turn, and its verdict on a finished game.
import ../rules/game { Turn }
import ../rules/search { Survey }
import ../rules/verdict { Slip }
import ../state/going_over
import ../state/owl
import ../state/scrolling
import ../state/session
import ../words
import ./figures { Owl }

// The best new order and the best revision, each with the score that it would leave.
pub view Counsel(survey: Survey) {
  <div id={scrolling.counsel_id} class="counsel">
    <p>
      <Owl class="owl"/>
      <span><b>"The Owl"</b> " weighed {words.effort_text(survey)}, and the goose’s replies."</span>
    </p>
    if survey.best_order is some(best) {
      <Suggestion turn={best.turn} is_favored={survey.choice() == best.turn}/>
    }
    if survey.best_revision is some(best) {
      <Suggestion turn={best.turn} is_favored={survey.choice() == best.turn}/>
    }
  </div>
}

view Suggestion(turn: Turn, is_favored: Bool) {
  <button class="suggestion plain" class.favored={is_favored} on.click={owl.show(turn)}>
    <span class="kind">
      if turn is :revise(line, _) { "Rewrite line {line + 1}" } else { "Write" }
      if is_favored { " (wisest)" }
    </span>
    <small>{words.score_text(session.game.board_after(turn))}</small>
    <i>{words.order_text(turn.order())}</i>
  </button>
}

pub view Slips() {
  <div class="counsel">
    <p role="status">
      <Owl class="owl"/>
      <span><b>"The Owl"</b> " {finding_text(owl.slips?.size)}"</span>
    </p>
    if owl.slips is some(slips) and not slips.is_empty() {
      <ol aria-label="Your slips">
        for slip in slips key slip.at { <li><SlipButton slip={slip}/></li> }
      </ol>
    }
    <small class="measure">
      "A slip falls two squares or more short of the wisest turn, once the goose has replied. The owl counts pieces too, so a cost may not match the scores."
    </small>
  </div>
}

fn finding_text(slip_count: Size?) -> Text {
  count = slip_count else return "is weighing your turns…"
  if count == 0 { return "weighed your turns, and found no slip." }
  "weighed your turns, and found {count.with_noun("slip", "slips, listed worst first")}."
}

view SlipButton(slip: Slip) {
  <button
    class="slip plain"
    aria-current={if going_over.review?.count == slip.at + 1 { "true" } else { "false" }}
    on.click={owl.show_slip(slip)}
  >
    <span class="kind">"Turn {slip.at + 1}"</span>
    " " <span class="cost">{words.cost_text(slip.cost)}</span>
    " " <span class="turn"><small>"Played"</small> " " <i>{words.turn_text(slip.taken)}</i></span>
    " " <span class="turn"><small>"Wisest"</small> " " <i>{words.turn_text(slip.wisest)}</i></span>
  </button>
}
