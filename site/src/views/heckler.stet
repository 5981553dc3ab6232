// The goose in the margin, with its latest remark and how much it searched.
import ../remarks
import ../state/session
import ../words
import ./figures { Portrait }

pub view Heckler() {
  live remark = remarks.remark(session.game, session.turns)

  <div class="heckler">
    <Portrait piece={:white} class="bird" class.thinking={session.is_gooses_turn}/>
    <blockquote key={@remark}>{@remark}</blockquote>
    <p class="effort">
      <b>{session.opponent.title}</b>
      if session.goose_survey is some(survey) {
        " last weighed {words.effort_text(survey)}."
      } else {
        ". {session.opponent.nature}"
      }
    </p>
  </div>
}
