// The squares that each side holds, with the quill and the ink between them.
import ../rules/game { Game, max_revisions }
import ../rules/order { Piece }
import ../state/hand
import ../state/scene
import ../state/scrolling
import ../state/session
import ./figures { Portrait, Quill }

pub view Scoreboard() {
  <div id={scrolling.scores_id} class="scoreboard">
    <Score piece={:gray} name="You" squares={scene.board.score(:scribe)}/>
    <Inkstand game={session.game}/>
    <Score piece={:white} name="Goose" squares={scene.board.score(:goose)}/>
  </div>
}

view Score(piece: Piece, name: Str, squares: Int) {
  <div class="score {piece.side.name}">
    <p><small>{name}</small> <strong>{squares}</strong></p>
    // A draft winds the score back, but its squares are priced against today's.
    if hand.draft is none {
      <Portrait piece={piece} class="portrait"/>
    } else {
      <p class="today">
        <small>"today"</small> " " <b>{session.game.board().score(piece.side)}</b>
      </p>
    }
  </div>
}

view Inkstand(game: Game) {
  <div class="inkstand {game.quill.name}" class.dry={game.ink_left() == 0}>
    <Quill class="quill"/>
    <div
      class="drops"
      role="img"
      aria-label="Ink for {game.ink_left().with_noun("revision", "revisions")}"
    >
      for drop in 0..max_revisions {
        <svg viewBox="0 0 12 16" class.spent={drop >= game.ink_left()}>
          <path d="M6 1 C8 5 11 7.5 11 10.5 A5 4.6 0 0 1 1 10.5 C1 7.5 4 5 6 1Z"/>
        </svg>
      }
    </div>
    <p>{quill_text(game)}</p>
  </div>
}

fn quill_text(game: Game) -> Text {
  if game.is_over() { return "The record is sealed" }
  if game.ink_left() == 0 { return "The ink has run dry" }
  holder = if game.quill == :scribe { "Your" } else { "Goose’s" }
  "{holder} quill, {game.loan_left.with_noun("turn", "turns")} left"
}
