// The written record, with a line for every order and ruled lines for those to come.
import ../rules/board { Fate }
import ../rules/game { record_lines }
import ../rules/order { Order }
import ../state/hand
import ../state/replay
import ../state/scene
import ../state/session
import ../words
import ./figures { Portrait, Quill }

pub view Record() {
  <header>
    <h2>"The Record"</h2>
    <small>"{session.game.lines_left().with_noun("line", "lines")} left"</small>
  </header>
  <ol>
    for line in 0..record_lines {
      if scene.record.orders.get(line) is some(order) {
        <Entry line={line} order={order} fate={scene.fate(line)}/>
      } else {
        <BlankLine line={line} is_next={line == scene.record.size()}/>
      }
    }
  </ol>
}

view Entry(line: Size, order: Order, fate: Fate) {
  live has_returned = scene.marked?.change_at(line) == :returned and not scene.is_pending(line)
  live is_drafted = hand.draft?.line == line

  <li
    class="entry {order.side().name}"
    class.blotted={fate.is_blotted()}
    class.returned={@has_returned}
    class.current={@is_drafted or replay.lines_played == line + 1}
    class.pending={scene.is_pending(line) and line != scene.marked?.line}
  >
    <span class="line-number">{line + 1}</span>
    <Portrait piece={order.piece} class="portrait"/>
    if fate.is_blotted() { <Blot line={line}/> }
    <span class="wording">
      if struck_from(line) is some(struck) { <del>"{words.order_text(struck)}."</del> }
      <span class="order">"{words.order_text(order)}."</span>
    </span>
    <small class="note">
      if @has_returned { <b>"restored"</b> }
      if words.fate_text(fate) is some(note) { <span>{note}</span> }
    </small>
    if hand.revisable_lines.has(line) {
      <button
        class="plain"
        aria-label="Revise line {line + 1}"
        aria-pressed={@is_drafted}
        on.click={hand.begin_draft(line)}
      >
        <Quill class="quill"/>
      </button>
    }
  </li>
}

// What a line said before it was last rewritten.
fn struck_from(line: Size) -> Order? {
  if hand.proposal is some(proposal) and proposal.line == line { return proposal.struck() }
  session.revisions.last_where(revision => revision.line == line)?.struck()
}

// The next line shows the order that the scribe is pointing at or composing, faintly.
view BlankLine(line: Size, is_next: Bool) {
  <li class="blank scribe" class.next={is_next} aria-hidden="true">
    <span class="line-number">{line + 1}</span>
    if is_next and hand.draft is none and (hand.hopeless else hand.aim) is some(order) {
      <Portrait piece={order.piece} class="portrait"/>
      <span class="order">"{words.order_text(order)}…"</span>
    }
  </li>
}

// Each line's blot is turned a little differently, so that they don't look printed.
view Blot(line: Size) {
  <svg class="blot" viewBox="-20 -20 40 40" role="img" aria-label="Blotted out">
    <path
      transform="rotate({line * 67})"
      d="M-9 -4 Q-15 -12 -6 -9 Q-3 -8 -2 -13 Q2 -18 3 -10 Q5 -6 10 -8 Q17 -8 11 -2 Q9 1 14 5 Q16 11 8 8 Q4 7 3 12 Q-1 17 -3 10 Q-5 7 -10 9 Q-16 8 -11 3 Q-8 0 -9 -4Z M14 -14 a2 2 0 1 0 0.1 0Z M-15 12 a1.5 1.5 0 1 0 0.1 0Z"
    />
  </svg>
}
