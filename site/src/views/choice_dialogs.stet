// The dialogs in which to choose an opponent and a yard for a new game, or an opponent for this
// one.
import widgets/dialog
import ../rules/board { Board }
import ../rules/opponent { Opponent }
import ../rules/yard { Yard }
import ../state/phase
import ../state/session
import ./farmyard { Farmyard }

pub view NewGameDialog(on.close) {
  var bird = session.opponent
  var ground = session.game.history.yard

  fn begin() {
    session.start(@ground, @bird)
    on.close()
  }

  <dialog.Dialog class="choice-dialog" aria-label="A new game" on.close={on.close()}>
    <h2>"A New Game"</h2>
    <form on.submit={begin()}>
      <Birds bird={edit @bird}/>
      <fieldset>
        <legend>"The yard"</legend>
        <div class="choices">
          for choice in Yard.all {
            <label>
              <input
                type="radio"
                name="yard"
                aria-label={choice.title}
                checked={@ground == choice}
                on.change={@ground = choice}
              />
              <b>{choice.title}</b>
              <Farmyard
                board={Board(choice)}
                label="A plan of {choice.title}"
                is_small={true}
              ></Farmyard>
            </label>
          }
        </div>
      </fieldset>
      <footer>
        if phase.is_mid_game { <small>"This ends the game in progress."</small> }
        <button type="button" on.click={on.close()}>"Not now"</button>
        <button class="primary">"Begin"</button>
      </footer>
    </form>
  </dialog.Dialog>
}

pub view OpponentDialog(on.close) {
  var bird = session.opponent

  // Play goes on behind the dialog, and in other tabs.
  task follow_game {
    restart on session.opponent, session.can_change_opponent

    if session.can_change_opponent { @bird = session.opponent } else { on.close() }
  }

  fn change() {
    session.change_opponent(@bird)
    on.close()
  }

  <dialog.Dialog class="choice-dialog" aria-label="Another opponent" on.close={on.close()}>
    <h2>"Another Opponent"</h2>
    <form on.submit={change()}>
      <Birds bird={edit @bird}/>
      <footer>
        <small>"The game goes on as it stands."</small>
        <button type="button" on.click={on.close()}>"Not now"</button>
        <button class="primary">"Change"</button>
      </footer>
    </form>
  </dialog.Dialog>
}

view Birds(edit bird: Opponent) {
  <fieldset>
    <legend>"Your opponent"</legend>
    <div class="choices">
      for choice in Opponent.all {
        <label>
          <input
            type="radio"
            name="opponent"
            aria-label={choice.title}
            checked={@bird == choice}
            autofocus={@bird == choice}
            on.change={@bird = choice}
          />
          <b>{choice.title}</b>
          <small>{choice.nature}</small>
        </label>
      }
    </div>
  </fieldset>
}
