// The bird that the scribe is playing, with how much it searched and the way to change it.
import ../state/goose
import ../state/session
import ../words

pub view Nameplate(on.change_opponent) {
  <div class="nameplate">
    <p class="effort">
      <b>{session.opponent.title}</b>
      if goose.is_answer_repeated {
        ". That answer is repeated from the earlier game."
      } else if goose.survey is some(survey) {
        " last weighed {words.effort_text(survey)}."
      } else {
        ". {session.opponent.nature}"
      }
    </p>
    if session.can_change_opponent {
      <button on.click={on.change_opponent()}>"Change opponent"</button>
    }
  </div>
}
