// The goose in the margin, with its latest remark.
import ../remarks
import ../state/session
import ./figures { Portrait }

pub view Heckler() {
  live remark = remarks.remark(session.game, session.turns)

  <div class="heckler">
    <Portrait piece={:white} class="bird" class.thinking={session.is_gooses_turn}/>
    <blockquote key={@remark}>{@remark}</blockquote>
  </div>
}
