// The old history and the new one, side by side.
import widgets/tabs
import ../rules/game { max_revisions }
import ../rules/history { History }
import ../rules/revision { Revision }
import ../rules/yard
import ../state/comparison
import ../state/hand
import ../state/keys { keep_arrows }
import ../state/session
import ../words
import ./farmyard { Farmyard, Outline, Trail }
import ./lead_chart { LeadChart }

const numerals: [Str; max_revisions] = ["I", "II", "III", "IV", "V", "VI"]

pub view Histories(revision: Revision) {
  live has_tabs = hand.draft is none and session.revisions.size > 1

  <header on.keydown={keep_arrows(event)}>
    <h2>"Two Histories"</h2>
    if @has_tabs {
      <tabs.Tabs
        id="revisions"
        aria-label="Revisions"
        items={List.filled_by(session.revisions.size, number => number)}
        selected={comparison.number}
        on.select={comparison.choose(value)}
      >
        view label(number) { {numerals[number]} }
      </tabs.Tabs>
    }
  </header>
  if @has_tabs {
    <tabs.Panel id="revisions"><Comparison revision={revision}/></tabs.Panel>
  } else {
    <Comparison revision={revision}/>
  }
}

view Comparison(revision: Revision) {
  live count = min(comparison.lines_played, revision.after.size())

  <div class="comparison">
    <p class="summary">{summary(revision)}</p>
    <div class="pair">
      <Version
        id="old"
        title="Old"
        history={revision.before}
        other={revision.after}
        count={@count}
      />
      <Version
        id="new"
        title="New"
        history={revision.after}
        other={revision.before}
        count={@count}
      />
    </div>
    <LeadChart revision={revision} count={@count}/>
    <label on.keydown={keep_arrows(event)}>
      <input
        type="range"
        aria-label="Lines replayed"
        min="0"
        max={revision.after.size()}
        value={Int(@count)}
        on.input={comparison.move_to(value)}
      />
      <span>
        if @count == 0 { "Before line 1" } else { "After line {@count} of {revision.after.size()}" }
      </span>
    </label>
  </div>
}

fn summary(revision: Revision) -> Text {
  line = revision.line + 1
  if revision.amended() == revision.struck() {
    return "Choose a new line {line}, and see the two part ways."
  }

  deed = if hand.draft is not none {
    "If you rewrite"
  } else if revision.author() == :scribe {
    "You rewrote"
  } else {
    "The goose rewrote"
  }

  "{deed} line {line}: {words.fallout_text(revision)}."
}

// One history after some of its lines, with the squares outlined where the other differs.
view Version(id: HtmlName, title: Str, history: History, other: History, count: Size) {
  live board = history.board_after(count)

  <figure id={id}>
    <figcaption><b>{title}</b> <span class="tally">{words.score_text(@board)}</span></figcaption>
    <Farmyard board={@board} label="The yard in the {title.lower_ascii()} history" is_small={true}>
      for square in 0..yard.square_count {
        if @board.holders[square] != other.board_after(count).holders[square] {
          <Outline square={square}/>
        }
      }
      if count > 0 {
        <Trail board={history.board_after(count - 1)} order={history.orders[count - 1]}/>
      }
    </Farmyard>
    <p class="line">
      if count > 0 {
        (order, fate) = (history.orders[count - 1], history.fate(count - 1))
        <i class={order.side().name} class.blotted={fate.is_blotted()}>{words.order_text(order)}</i>
        if words.fate_text(fate) is some(note) { " ({note})" }
      }
    </p>
  </figure>
}
