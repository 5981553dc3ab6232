// The owl's best new order and best revision, each with the score that it would leave.
import ../rules/game { Turn }
import ../rules/search { Survey }
import ../state/owl
import ../state/scrolling
import ../state/session
import ../words
import ./figures { Owl }

pub view Counsel(survey: Survey) {
  <div id={scrolling.counsel_id} class="counsel">
    <p>
      <Owl class="owl"/>
      <span><b>"The Owl"</b> " weighed {words.effort_text(survey)}, and the goose’s replies."</span>
    </p>
    if survey.best_order is some(best) {
      <Suggestion turn={best.turn} is_favored={survey.choice() == best.turn}/>
    }
    if survey.best_revision is some(best) {
      <Suggestion turn={best.turn} is_favored={survey.choice() == best.turn}/>
    }
  </div>
}

view Suggestion(turn: Turn, is_favored: Bool) {
  <button class="suggestion plain" class.favored={is_favored} on.click={owl.show(turn)}>
    <span class="kind">
      if turn is :revise(line, _) { "Rewrite line {line + 1}" } else { "Write" }
      if is_favored { " (wisest)" }
    </span>
    <small>{words.score_text(session.game.board_after(turn))}</small>
    <i>{words.order_text(turn.order())}</i>
  </button>
}
