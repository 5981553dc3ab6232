// One rewritten line, with the old history and the new one side by side.
import ./board { Board, squares_held }
import ./history { History, replayed }
import ./order { Order, Piece, Side }

// How a later line fares in the new history, when that differs from the old.
pub type LineChange = blotted | returned

pub type Revision {
  pub readonly line: Size,
  pub readonly before: History,
  pub readonly after: History,
}
  claim @line < @before.orders.size and @after.orders.size == @before.orders.size
  claim @after.yard == @before.yard
  claim @after.orders == @before.orders.with_item_at(@line, @after.orders[@line])

pub fn Revision.new(take before: History, line: Size, order: Order) -> Revision {
  require line < before.orders.size
  claim result.line == line and result.before == before and result.after.orders[line] == order

  after = before.rewritten(line, order)
  Revision { line, before, after }
}

// The claims below are about the written orders alone, replayed from the first line.
spec fn final_board(history: History) -> Board { replayed(history.yard, history.orders) }

spec fn is_obeyed(history: History, line: Int) -> Bool {
  0 <= line < history.orders.size
    and replayed(history.yard, history.orders[..line]).allows(history.orders[line])
}

spec fn survives(history: History, piece: Piece) -> Bool {
  final_board(history).place(piece) is not none
}

// Whether a line below the rewritten one is obeyed in just one of the two histories.
spec fn undergoes(revision: Revision, line: Int, change: LineChange) -> Bool {
  (was, now) = (is_obeyed(revision.before, line), is_obeyed(revision.after, line))
  line > revision.line and match change {
    :blotted => was and not now
    :returned => now and not was
  }
}

pub fn Revision.struck(self) -> Order {
  claim @before.orders == @after.orders.with_item_at(@line, result)

  @before.orders[@line]
}

pub fn Revision.amended(self) -> Order {
  claim @after.orders == @before.orders.with_item_at(@line, result)

  @after.orders[@line]
}

pub fn Revision.author(self) -> Side {
  claim result == @before.orders[@line].piece.side

  @struck().side()
}

// How much the revision adds to its author's lead, by the end of the record.
pub fn Revision.swing(self) -> Int {
  spec was = final_board(@before)
  spec now = final_board(@after)
  spec side = @author()
  spec gained = squares_held(now, side) - squares_held(was, side)
  spec conceded = squares_held(now, side.rival()) - squares_held(was, side.rival())
  claim result == gained - conceded

  @after.board().lead(@author()) - @before.board().lead(@author())
}

pub fn Revision.change_at(self, line: Size) -> LineChange? {
  claim every change: LineChange { (result == change) == undergoes(self, line, change) }

  if line <= @line or line >= @after.size() { return none }
  match (@before.fate(line).is_blotted(), @after.fate(line).is_blotted()) {
    (false, true) => :blotted
    (true, false) => :returned
    else => none
  }
}

// How many later lines undergo a change.
pub fn Revision.count(self, change: LineChange) -> Int {
  claim result == range_list(0, @before.orders.size).count(line => undergoes(self, line, change))

  List.filled_by(@after.size(), line => @change_at(line)).count(found => found == change)
}

// The pieces that are captured by the end of the new history, but weren't in the old.
pub fn Revision.pieces_lost(self) -> List<Piece> {
  claim result
    == Piece.all.filter(piece => survives(@before, piece) and not survives(@after, piece))

  missing_from(@after, @before)
}

pub fn Revision.pieces_saved(self) -> List<Piece> {
  claim result
    == Piece.all.filter(piece => survives(@after, piece) and not survives(@before, piece))

  missing_from(@before, @after)
}

fn missing_from(history: History, other: History) -> List<Piece> {
  Piece.all.filter(
    piece => history.board().place(piece) is none and other.board().place(piece) is not none
  )
}

// Taking a revision back returns exactly what it cost, so no figure can lean toward either history.
pub proof fn undoing_mirrors_it(revision: Revision, line: Size) {
  require revision.amended().side() == revision.author()

  spec undoing = Revision(revision.after, revision.line, revision.struck())
  claim undoing.swing() == -revision.swing()
  claim (undoing.change_at(line) == :returned) == (revision.change_at(line) == :blotted)
  claim undoing.pieces_saved() == revision.pieces_lost()
}
