// One rewritten line, with the old history and the new one side by side.
import ./history { History }
import ./order { Order, Piece, Side }

// How a later line fares in the new history, when that differs from the old.
pub type Change = blotted | returned

pub type Revision {
  pub readonly line: Size,
  pub readonly before: History,
  pub readonly after: History,
}
  claim @line < @before.orders.size and @after.orders.size == @before.orders.size
  claim @after.yard == @before.yard
  claim @after.orders == @before.orders.with_item_at(@line, @after.orders[@line])

pub fn Revision.new(take before: History, line: Size, order: Order) -> Revision {
  require line < before.orders.size
  claim result.line == line and result.before == before and result.after.orders[line] == order

  after = before.rewritten(line, order)
  Revision { line, before, after }
}

pub fn Revision.struck(self) -> Order { @before.orders[@line] }
pub fn Revision.amended(self) -> Order { @after.orders[@line] }
pub fn Revision.author(self) -> Side { @struck().side() }

// How much the revision adds to its author's lead, by the end of the record.
pub fn Revision.swing(self) -> Int {
  @after.board().lead(@author()) - @before.board().lead(@author())
}

pub fn Revision.change_at(self, line: Size) -> Change? {
  if line <= @line or line >= @after.size() { return none }
  match (@before.fate(line).is_blotted(), @after.fate(line).is_blotted()) {
    (false, true) => :blotted
    (true, false) => :returned
    else => none
  }
}

// How many later lines undergo a change.
pub fn Revision.count(self, change: Change) -> Int {
  List.filled_by(@after.size(), line => @change_at(line)).count(found => found == change)
}

// The pieces that are captured by the end of the new history, but weren't in the old.
pub fn Revision.pieces_lost(self) -> List<Piece> { missing_from(@after, @before) }

pub fn Revision.pieces_saved(self) -> List<Piece> { missing_from(@before, @after) }

fn missing_from(history: History, other: History) -> List<Piece> {
  Piece.all.filter(
    piece => history.board().place(piece) is none and other.board().place(piece) is not none
  )
}
