// The buttons that choose the parts of a hopeless order, and the words that they add up to.
import icons { Icon }
import ../rules/order { Order, Piece }
import ../rules/yard { Direction, max_steps }
import ../state/hand
import ../words
import ./figures { Portrait }

pub view HopelessChooser(order: Order) {
  <div class="hopeless">
    <div class="parts">
      <div role="group" aria-label="Piece">
        for piece in Piece.all {
          if piece.side != :scribe { continue }
          <Part label="{piece.name} piece" choice={Order { ..order, piece }}>
            <Portrait piece={piece} class="portrait"/><small>{piece.name}</small>
          </Part>
        }
      </div>
      <div role="group" aria-label="Steps">
        for steps in 1..=max_steps {
          <Part label={words.steps_text(steps)} choice={Order { ..order, steps }}>{steps}</Part>
        }
      </div>
      <div role="group" aria-label="Direction">
        for direction in Direction.all {
          <Part label={direction.name} choice={Order { ..order, direction }}>
            <Icon name={arrow(direction)}/>
          </Part>
        }
      </div>
    </div>
    <output>"{words.order_text(order)}."</output>
  </div>
}

view Part(label: Str, choice: Order, children: view()) {
  <button
    class="plain"
    aria-label={words.capitalized(label)}
    title={words.capitalized(label)}
    aria-pressed={hand.hopeless == choice}
    on.click={hand.compose(choice)}
  >
    children()
  </button>
}

table arrow(direction: Direction) -> icons.Drawing {
  :north => icons.arrow_up
  :east  => icons.arrow_right
  :south => icons.arrow_down
  :west  => icons.arrow_left
}
