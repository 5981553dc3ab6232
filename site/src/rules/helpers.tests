// Short ways for tests to write orders and read boards.
import ./board { Board }
import ./order { Order, Piece, Steps }
import ./yard { Direction }

// Reads an order such as "gray 2 north".
pub fn order(words: Str) -> Order {
  [piece, steps, direction] = words.words().list() else panic("an order has three words")
  Order {
    piece: Piece.from_name(piece) else panic("no such piece"),
    steps: Steps.of(steps.to_int() else 0) else panic("no such number of steps"),
    direction: Direction.from_name(direction) else panic("no such direction"),
  }
}

// Draws each row of a board. S and G are the sides' pieces, s and g are the other squares that they
// hold, and # is an obstacle.
pub fn picture(board: Board) -> List<Text> {
  var marks = ""
  for square in 0..yard.square_count {
    marks.add(match (board.piece_on(square)?.side, board.holders[square]) {
      (some(:scribe), _) => "S"
      (some(:goose), _) => "G"
      (none, some(:scribe)) => "s"
      (none, some(:goose)) => "g"
      (none, none) => if board.yard.is_open(square) { "." } else { "#" }
    })
  }

  List.filled_by(yard.width, row => Text(marks[row * yard.width..(row + 1) * yard.width]))
}
