// One rewritten line, with the old history and the new one side by side.
import ./board { Fate }
import ./history { History }
import ./order { Order, Side }

// How a later line fares in the new history, when that differs from the old.
pub type Change = blotted | returned | now_captures | no_longer_captures

pub type Revision {
  pub readonly line: Size,
  pub readonly before: History,
  pub readonly after: History,
}
  claim @line < @before.orders.size and @after.orders.size == @before.orders.size
  claim @after.yard == @before.yard
  claim @after.orders == @before.orders.with_item_at(@line, @after.orders[@line])

pub fn Revision.new(take before: History, line: Size, order: Order) -> Revision {
  require line < before.orders.size
  claim result.line == line and result.before == before and result.after.orders[line] == order

  after = before.rewritten(line, order)
  Revision { line, before, after }
}

pub fn Revision.struck(self) -> Order { @before.orders[@line] }
pub fn Revision.amended(self) -> Order { @after.orders[@line] }
pub fn Revision.author(self) -> Side { @struck().side() }

// How much the revision adds to its author's lead, by the end of the record.
pub fn Revision.swing(self) -> Int {
  @after.board().lead(@author()) - @before.board().lead(@author())
}

pub fn Revision.change_at(self, line: Size) -> Change? {
  if line <= @line or line >= @after.size() { return none }
  change_between(@before.fate(line), @after.fate(line))
}

fn change_between(was: Fate, now: Fate) -> Change? {
  claim (result == :blotted) == (now.is_blotted() and not was.is_blotted())
  claim (result == :returned) == (was.is_blotted() and not now.is_blotted())

  match (was, now) {
    (:blotted(_), :blotted(_)) | (:walks, :walks) => none
    (_, :blotted(_)) => :blotted
    (:blotted(_), _) => :returned
    (_, :captures(_)) => if was == now { none } else { :now_captures }
    (:captures(_), :walks) => :no_longer_captures
  }
}

// How many later lines undergo a change.
pub fn Revision.count(self, change: Change) -> Int {
  List.filled_by(@after.size(), line => @change_at(line)).count(found => found == change)
}
