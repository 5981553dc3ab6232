import worker
import ./state/comparison
import ./state/keys
import ./state/owl
import ./state/phase
import ./state/session
import ./state/thinking
import ./views/choice_dialogs { NewGameDialog, OpponentDialog }
import ./views/counsel { Counsel, Slips }
import ./views/heckler { Heckler }
import ./views/histories { Histories }
import ./views/nameplate { Nameplate }
import ./views/playfield { Playfield }
import ./views/primer { Primer, RulesDialog }
import ./views/prompt { Prompt }
import ./views/record { Record }
import ./views/scoreboard { Scoreboard }

// Nothing is saved but a fresh game, or a change that the diary has to accept: a turn, another
// opponent, a second try or the way back from one.
claim never uses Storage.set except [
  session.play,
  session.start,
  session.change_opponent,
  session.try_again,
  session.go_back,
]

// Every tab plays for the goose, and they must agree. So nothing is left to chance once a game has
// begun.
claim never uses Random except [session.start]

// A worker's script is the only thing that the page waits on the network for, and it may never
// come. So every search goes through the one function that's tested on a stalled network.
claim never uses worker.Workers except [thinking.aside]

type Dialog = rules | new_game | opponent

var open: Dialog? = none

view Page() {
  <div class="desk light" on.keydown={keys.press(event)}>
    <header>
      <h1>
        "The Goose " <del aria-hidden="true">"Respects"</del> " " <ins>"Revises"</ins> " History"
      </h1>
      <div class="row">
        <button class="ghost" on.click={@open = :rules}>"Rules"</button>
        <button class="ghost" on.click={@open = :new_game}>"New game"</button>
      </div>
    </header>
    <main class.reviewed={phase.is_review}>
      <section id="yard" aria-label="The yard">
        <Scoreboard/>
        <Playfield/>
        <Prompt/>
      </section>
      <section id="record" aria-label="The record"><Record/></section>
      <section id="margin" aria-label="The margin"><Margin/></section>
    </main>
    match @open {
      some(:rules) => <RulesDialog on.close={@open = none}/>
      some(:new_game) => <NewGameDialog on.close={@open = none}/>
      some(:opponent) => <OpponentDialog on.close={@open = none}/>
      none => {}
    }
  </div>
}

view Margin() {
  <div class="voice">
    if phase.is_review {
      <Slips/>
    } else {
      if owl.counsel is some(survey) { <Counsel survey={survey}/> } else { <Heckler/> }
      <Nameplate on.change_opponent={@open = :opponent}/>
    }
  </div>
  if comparison.revision is some(revision) { <Histories revision={revision}/> } else { <Primer/> }
}
