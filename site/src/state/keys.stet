// Playing from the keyboard.
import widgets/shortcuts { Command }
import ../rules/order { Order, Piece }
import ../rules/yard { Direction, max_steps }
import ./going_over
import ./hand
import ./owl
import ./phase
import ./replay
import ./session

pub type Action = pick(Piece) | reach(Direction) | quill | earlier | later | rewrite | owl | escape

pub const commands: List<Command<Action>> = [
  Command { id: :pick(:gray), label: "Pick gray", keys: "g" },
  Command { id: :pick(:blue), label: "Pick blue", keys: "b" },
  Command { id: :pick(:plum), label: "Pick plum", keys: "p" },
  Command { id: :reach(:north), label: "Aim north", keys: "up" },
  Command { id: :reach(:east), label: "Aim east", keys: "right" },
  Command { id: :reach(:south), label: "Aim south", keys: "down" },
  Command { id: :reach(:west), label: "Aim west", keys: "left" },
  Command { id: :quill, label: "Take up the quill", keys: "q" },
  Command { id: :earlier, label: "Earlier line", keys: "[" },
  Command { id: :later, label: "Later line", keys: "]" },
  Command { id: :rewrite, label: "Rewrite history", keys: "r" },
  Command { id: :owl, label: "Ask the owl", keys: "o" },
  Command { id: :escape, label: "Cancel, or skip a replay", keys: "escape" },
]

pub type ReviewAction = step(Int) | done

pub const review_commands: List<Command<ReviewAction>> = [
  Command { id: :step(-1), label: "Previous turn", keys: "left" },
  Command { id: :step(1), label: "Next turn", keys: "right" },
  Command { id: :done, label: "Done", keys: "escape" },
]

var listener = shortcuts.Listener()

// Tabs and sliders use the arrow keys themselves, so those mustn't also aim a piece or step a turn.
pub fn keep_arrows(event: KeyEvent) {
  if event.key.starts_with("Arrow") { event.stop_propagation() }
}

pub fn press(event: KeyEvent) {
  if phase.is_review { return press_in_review(event) }
  pressed = @listener.press(event, commands) else return
  match pressed {
    :pick(piece) => pick(piece)
    :reach(direction) => reach(direction)
    :quill => if hand.draft is none { hand.take_up_quill() }
    :earlier => if hand.earlier_line is some(line) { hand.begin_draft(line) }
    :later => if hand.later_line is some(line) { hand.begin_draft(line) }
    :rewrite => hand.confirm_draft()
    :owl => if session.is_scribes_turn { owl.consult() }
    :escape => {
      hand.put_down_quill()
      replay.skip()
    }
  }
}

fn press_in_review(event: KeyEvent) {
  pressed = @listener.press(event, review_commands) else return
  match pressed {
    :step(turns) => going_over.step(turns)
    :done => going_over.close()
  }
}

fn pick(piece: Piece) {
  if hand.hopeless is some(shown) { return hand.reach_for(Order { ..shown, piece }) }
  if hand.can_move(piece) { hand.pick(piece) }
}

// Each press in the same direction aims a step further, and then starts again from the nearest.
fn reach(direction: Direction) {
  if hand.hopeless is some(shown) {
    further = if shown.direction == direction { shown.steps % max_steps + 1 } else { 1 }
    return hand.reach_for(Order { ..shown, steps: further, direction })
  }

  ahead = hand.options.filter(order => order.piece == hand.piece and order.direction == direction)
  steps = if hand.aim is some(aim) and aim.direction == direction { aim.steps } else { 0 }
  order = ahead.first_where(next => next.steps > steps) else ahead.first() else return
  hand.reach_for(order)
}
