// The words under the yard, which say what's happening and what the scribe can do about it.
import icons { Icon }
import ../rules/board { Board }
import ../rules/game { Game, Outcome, Turn }
import ../rules/revision { Revision }
import ../state/going_over
import ../state/hand { Draft }
import ../state/owl
import ../state/phase
import ../state/replay
import ../state/scrolling
import ../state/session
import ../words
import ./figures { Owl, Quill }
import ./hopeless { HopelessChooser }
import ./review { PastTurn, Stepper, Timeline }

// The words and the buttons each keep their own element from one phase to the next, so that a
// screen reader hears the words change.
pub view Prompt() {
  <div class="prompt" tabindex="-1">
    // These come before the words, whose length varies, so that they stay under the finger.
    if phase.now is :review(review) { <Stepper review={review}/> }
    <p role="status"><Situation/></p>
    if phase.now is :hopeless(order) { <HopelessChooser order={order}/> }
    <div id={scrolling.buttons_id} class="row"><Buttons/></div>
    if phase.now is :review(review) { <Timeline review={review}/> }
    // This has a row of its own, away from the buttons that come and go.
    if session.retried_turn is not none {
      <button class="way-back ghost" on.click={session.go_back()}>"Back to the first game"</button>
    }
  </div>
}

view Situation() {
  match phase.now {
    :review(_) => <PastTurn/>
    :finished(outcome) => <GameResult outcome={outcome} board={session.game.board()}/>
    :replay(revision, _) => <ReplayWords revision={revision}/>
    :gooses_turn => <strong>"The goose is thinking…"</strong>
    :draft(draft) => <DraftWords draft={draft}/>
    :hopeless(_) => <HopelessWords game={session.game}/>
    :choosing => <strong>"Your turn."</strong> " {turn_news(session.game, session.turns.last())}"
  }
}

view Buttons() {
  match phase.now {
    :review(_) => <ReviewButtons/>
    :finished(_) => <EndButtons/>
    :replay(_, _) => <button on.click={replay.skip()}>"Skip the replay"</button>
    :gooses_turn => {}
    :draft(draft) => <DraftButtons draft={draft}/>
    :hopeless(_) | :choosing => <TurnButtons/>
  }
}

view GameResult(outcome: Outcome, board: Board) {
  (yours, theirs) = (board.score(:scribe), board.score(:goose))

  <strong class="game-result">
    match outcome {
      :won(:scribe) => "You win, {yours} to {theirs}."
      :won(:goose) => "The goose wins, {theirs} to {yours}."
      :drawn => "It’s a draw, at {yours} each."
    }
  </strong>
  if session.retried_turn is some(number) { " That was a second try, from turn {number}." }
}

view ReplayWords(revision: Revision) {
  author = if revision.author() == :goose { "The goose rewrites" } else { "You rewrite" }

  <strong>"{author} line {revision.line + 1}!"</strong>
  " It now reads “{words.order_text(revision.amended())}”, and all that follows must happen again."
}

view DraftWords(draft: Draft) {
  if hand.proposal is some(proposal) {
    board = proposal.after.board()
    <strong>"{words.order_text(proposal.amended())}."</strong>
    " You’d hold {board.score(:scribe)} to the goose’s {board.score(:goose)}, with {words.fallout_text(proposal)}."
  } else {
    <strong>
      "Line {draft.line + 1} says “{words.order_text(session.game.history.orders[draft.line])}.”"
    </strong>
    if hand.options.is_empty() {
      " No other order was possible then."
    } else {
      " Each square shows what going there would do to your lead today."
    }
  }
}

view HopelessWords(game: Game) {
  <strong>"No order of yours is possible."</strong>
  if game.ink_left() > 0 and game.lines_left() > 1 {
    " The one you write will be blotted, but a revision could bring it back."
  } else {
    " The one you write will be blotted."
  }
}

// What the scribe most needs to know at the start of a turn.
fn turn_news(game: Game, last_turn: Turn?) -> Text {
  turn = last_turn else return "Pick one of your pieces, and then a numbered square."
  news = match turn {
    :write(order) => "The goose wrote “{words.order_text(order)}.”"
    :revise(line, _) => "The goose rewrote line {line + 1}."
  }

  if game.lines_left() == 1 { return "{news} The next line ends the game." }
  if game.quill == :scribe and game.ink_left() > 0 and game.loan_left == 1 {
    return "{news} Use the quill now, or it goes back."
  }

  news
}

view TurnButtons() {
  if not hand.revisable_lines.is_empty() {
    <button class="primary" on.click={hand.take_up_quill()}>
      <Quill class="emblem"/>"Take up the quill"
    </button>
  }
  if hand.hopeless is not none {
    <button id={hand.write_hopeless_id} on.click={hand.give_hopeless_order()}>
      "Write a hopeless order"
    </button>
  }
  <button aria-busy={owl.consult.running} on.click={owl.consult()}>
    <Owl class="emblem"/>"Ask the owl"
  </button>
}

view DraftButtons(draft: Draft) {
  <StepButton label="Earlier line" icon={icons.chevron_up} line={hand.earlier_line}/>
  <StepButton label="Later line" icon={icons.chevron_down} line={hand.later_line}/>

  // Taking the focus would end a square's preview, between the start of a click and its end.
  <button
    class="primary"
    disabled={draft.order is none}
    on.mousedown={event.prevent_default()}
    on.click={hand.confirm_draft()}
  >
    "Rewrite history"
  </button>
  <button on.click={hand.put_down_quill()}>"Cancel"</button>
}

view StepButton(label: Str, icon: icons.Drawing, line: Size?) {
  <button
    class="icon"
    aria-label={label}
    title={label}
    disabled={line is none}
    on.click={if line is some(next) { hand.begin_draft(next) }}
  >
    <Icon name={icon}/>
  </button>
}

view EndButtons() {
  <button class="primary" on.click={session.play_again()}>"Play again"</button>
  <button on.click={go_over()}><Owl class="emblem"/>"Go over the game"</button>
}

fn go_over() {
  session.go_over()
  scrolling.show_scores_and_yard()
}

view ReviewButtons() {
  if session.turns.last()?.order().side() == :scribe {
    <button class="primary" on.click={session.try_again()}>"Try this turn again"</button>
  }
  <button on.click={going_over.close()}>"Done"</button>
}
