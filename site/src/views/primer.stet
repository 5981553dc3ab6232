// The rules: a short version for the margin, and the whole of them for a dialog.
import widgets/dialog
import widgets/shortcuts
import ../rules/game { loan_turns, max_revisions, record_lines }
import ../state/keys

pub view Primer() {
  <h2>"How It Goes"</h2>
  <div class="primer">
    <p>
      <b>"Take the yard."</b>
      " Each order moves a piece up to three steps, and takes every square it treads on. End on a rival to capture it."
    </p>
    <p><b>"Mind the record."</b> " Whoever holds more squares after line {record_lines} wins."</p>
    <p>
      <b>"Revise the past."</b>
      " With the quill, you may rewrite one of your earlier orders. Every later order is replayed, and any that has become impossible is blotted out."
    </p>
    <p><b>"Then hand it over."</b> " The quill is only borrowed, and the goose has it first."</p>
  </div>
}

pub view RulesDialog(on.close) {
  <dialog.Dialog class="rules" aria-label="The rules" on.close={on.close()}>
    <h2 tabindex="-1" autofocus>"The Rules"</h2>
    <h3>"Orders"</h3>
    <ul>
      <li>
        "You and the goose take turns. An order moves one piece one, two or three steps in a straight line, and takes every square that it steps on, even from the other side."
      </li>
      <li>
        "A piece can’t cross the fence, an obstacle or another piece. But if its last step lands on a rival, that rival is captured."
      </li>
      <li>
        "If no order of yours is possible, and only then, you write a hopeless one: any of your pieces, even a captured one, one to three steps in any direction. It’s blotted, but a later revision may bring it back."
      </li>
      <li>"The game ends when line {record_lines} is written. The side with more squares wins."</li>
    </ul>
    <h3>"The quill"</h3>
    <ul>
      <li>
        "If you have the quill, you may spend your turn rewriting one of your own lines, as any other order that was possible then. The quill then goes to your rival."
      </li>
      <li>
        "Choose one of your lines in the record to open a draft, which brings the yard into view. The scoreboard then gives today’s score beside the wound-back one. Nothing changes until you press Rewrite history."
      </li>
      <li>
        "Every later order is replayed from wherever its piece now stands. One that has become impossible is blotted out, and returns if a later revision makes it possible again."
      </li>
      <li>
        "The quill is lent for {loan_turns} of your turns. If you don’t use it, it passes on anyway."
      </li>
      <li>"There’s ink for {max_revisions} revisions, between the two of you."</li>
    </ul>
    <h3>"Your opponent"</h3>
    <ul>
      <li>
        "Until a game is over, Change opponent, beside the bird’s name, gives the goose’s coming turns to another bird. It’s free, as often as you like, and changes nothing that has been played."
      </li>
      <li>"Play again and Try this turn again use the bird that finished the game."</li>
    </ul>
    <h3>"Going over a game"</h3>
    <ul>
      <li>
        "When a game is over, Go over the game shows each turn as things stood just after it, before any later revision. Turns are numbered from 1, counting both sides’ orders and revisions."
      </li>
      <li>
        "Move with Previous turn and Next turn, the slider, or the left and right arrows. A chart gives your lead after each turn, and marks revisions and slips. Done or Escape leaves."
      </li>
      <li>
        "Going over a game saves nothing, and affects no other tab. It closes if another tab changes the game."
      </li>
    </ul>
    <h3>"The owl’s verdict"</h3>
    <ul>
      <li>
        "The owl weighs each of your turns against the one that it would have called wisest then, looking as far as the goose’s reply. It counts pieces too: each is worth a fifth of a square for every line that’s left."
      </li>
      <li>
        "A turn that falls short by two squares or more is a slip, and the shortfall is its cost. Slips are listed worst first, and pressing one shows its turn."
      </li>
      <li>
        "With two lines or fewer left, a turn is a slip only if the owl saw a sure win and this wasn’t one. That’s a sure win passed up, which is worse than any other slip."
      </li>
    </ul>
    <h3>"A second try"</h3>
    <ul>
      <li>
        "Any turn of yours offers Try this turn again. Play resumes from just before it, by the same rules, and the goose answers the same turns as it did before, until you change the opponent. A second try is saved like any game, and can be gone over too."
      </li>
      <li>
        "The first game is kept, however many tries you make. Back to the first game drops the try and restores it. New game and Play again drop both."
      </li>
    </ul>
    <details>
      <summary>"Playing by keyboard"</summary>
      <p>
        "Press an arrow again to go further, and Enter to choose the square. The same keys choose a hopeless order, and Enter writes it."
      </p>
      <shortcuts.Sheet commands={keys.commands}/>
      <p>"While you’re going over a game:"</p>
      <shortcuts.Sheet commands={keys.review_commands}/>
    </details>
    <footer><button class="primary" on.click={on.close()}>"Back to the yard"</button></footer>
  </dialog.Dialog>
}
