// Short ways for tests to write orders and read boards.
import ./board { Board }
import ./diary { Diary }
import ./game { Game, Turn }
import ./order { Order, Piece }
import ./yard { Direction, Steps, Yard }

// Reads an order such as "gray 2 north".
pub fn order(words: Str) -> Order {
  [piece, steps, direction] = words.words().list() else panic("an order has three words")
  Order {
    piece: Piece.from_name(piece) else panic("no such piece"),
    steps: Steps.of(steps.to_int() else 0) else panic("no such number of steps"),
    direction: Direction.from_name(direction) else panic("no such direction"),
  }
}

// Reads a turn such as "gray 2 north", or "3: gray 2 north" for a revision of the third line.
pub fn turn(words: Str) -> Turn {
  (number, some(amended)) = words.cut(':') else return :write(order(words))
  :revise((number.to_int() else panic("no such line")) - 1, order(amended))
}

pub fn game_after(yard: Yard, turns: [Str]) -> Game {
  var game = Game(yard)
  for words in turns { game = game.after(turn(words)) }
  game
}

// A game in which each pick chooses one of the turns that are allowed.
pub fn game_by_picks(yard: Yard, picks: [u16]) -> Game {
  var game = Game(yard)
  for pick in picks {
    turns = game.turns()
    if turns.is_empty() { break }
    game = game.after(turns[pick % turns.size])
  }

  game
}

// Draws each row of a board. S and G are the sides' pieces, s and g are the other squares that they
// hold, and # is an obstacle.
pub fn picture(board: Board) -> List<Text> {
  var marks = ""
  for square in 0..yard.square_count {
    marks.add(match (board.piece_on(square)?.side, board.holders[square]) {
      (some(:scribe), _) => "S"
      (some(:goose), _) => "G"
      (none, some(:scribe)) => "s"
      (none, some(:goose)) => "g"
      (none, none) => if board.yard.is_open(square) { "." } else { "#" }
    })
  }

  List.filled_by(yard.width, row => Text(marks[row * yard.width..(row + 1) * yard.width]))
}

pub fn diary_of(turns: [Str]) -> Diary { Diary { turns: turns.map(words => turn(words)) } }
