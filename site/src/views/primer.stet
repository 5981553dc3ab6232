// The rules: a short version for the margin, and the whole of them for a dialog.
import widgets/dialog
import widgets/shortcuts
import ../rules/game { loan_turns, max_revisions, record_lines }
import ../state/keys

pub view Primer() {
  <h2>"How It Goes"</h2>
  <div class="primer">
    <p>
      <b>"Take the yard."</b>
      " Each order moves a piece up to three steps, and takes every square it treads on. End on a rival to capture it."
    </p>
    <p><b>"Mind the record."</b> " Whoever holds more squares after line {record_lines} wins."</p>
    <p>
      <b>"Revise the past."</b>
      " With the quill, you may rewrite one of your earlier orders. Every later order is replayed, and any that has become impossible is blotted out."
    </p>
    <p><b>"Then hand it over."</b> " The quill is only borrowed, and the goose has it first."</p>
  </div>
}

pub view RulesDialog(on.close) {
  <dialog.Dialog class="rules" aria-label="The rules" on.close={on.close()}>
    <h2 tabindex="-1" autofocus>"The Rules"</h2>
    <h3>"Orders"</h3>
    <ul>
      <li>
        "You and the goose take turns. An order moves one piece one, two or three steps in a straight line, and takes every square that it steps on, even from the other side."
      </li>
      <li>
        "A piece can’t cross the fence, an obstacle or another piece. But if its last step lands on a rival, that rival is captured."
      </li>
      <li>
        "If no order of yours is possible, and only then, you write a hopeless one: any of your pieces, even a captured one, one to three steps in any direction. It’s blotted, but a later revision may bring it back."
      </li>
      <li>"The game ends when line {record_lines} is written. The side with more squares wins."</li>
    </ul>
    <h3>"The quill"</h3>
    <ul>
      <li>
        "If you have the quill, you may spend your turn rewriting one of your own lines, as any other order that was possible then. The quill then goes to your rival."
      </li>
      <li>
        "Choose one of your lines in the record to open a draft, which brings the yard into view. Nothing changes until you press Rewrite history."
      </li>
      <li>
        "Every later order is replayed from wherever its piece now stands. One that has become impossible is blotted out, and returns if a later revision makes it possible again."
      </li>
      <li>
        "The quill is lent for {loan_turns} of your turns. If you don’t use it, it passes on anyway."
      </li>
      <li>"There’s ink for {max_revisions} revisions, between the two of you."</li>
    </ul>
    <details>
      <summary>"Playing by keyboard"</summary>
      <p>
        "Press an arrow again to go further, and Enter to choose the square. The same keys choose a hopeless order, and Enter writes it."
      </p>
      <shortcuts.Sheet commands={keys.commands}/>
    </details>
    <footer><button class="primary" on.click={on.close()}>"Back to the yard"</button></footer>
  </dialog.Dialog>
}
