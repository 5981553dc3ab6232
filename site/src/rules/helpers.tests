// Short ways for tests to write orders and read boards.
import ./board { Board }
import ./diary { Diary }
import ./game { Game, Turn }
import ./order { Order, Piece }
import ./yard { Direction, Steps, Yard }

// Reads an order such as "gray 2 north".
pub fn order(words: Str) -> Order {
  [piece, steps, direction] = words.words().list() else panic("an order has three words")
  Order {
    piece: Piece.from_name(piece) else panic("no such piece"),
    steps: Steps.of(steps.to_int() else 0) else panic("no such number of steps"),
    direction: Direction.from_name(direction) else panic("no such direction"),
  }
}

// Reads a turn such as "gray 2 north", or "3: gray 2 north" for a revision of the third line.
pub fn turn(words: Str) -> Turn {
  (number, some(amended)) = words.cut(':') else return :write(order(words))
  :revise((number.to_int() else panic("no such line")) - 1, order(amended))
}

pub fn game_after(yard: Yard, turns: [Str]) -> Game {
  var game = Game(yard)
  for words in turns { game = game.after(turn(words)) }
  game
}

// A game in which each pick chooses one of the turns that are allowed.
pub fn game_by_picks(yard: Yard, picks: [u16]) -> Game {
  var game = Game(yard)
  for pick in picks {
    turns = game.turns()
    if turns.is_empty() { break }
    game = game.after(turns[pick % turns.size])
  }

  game
}

// Draws each row of a board. S and G are the sides' pieces, s and g are the other squares that they
// hold, and # is an obstacle.
pub fn picture(board: Board) -> List<Text> {
  var marks = ""
  for square in 0..yard.square_count {
    marks.add(match (board.piece_on(square)?.side, board.holders[square]) {
      (some(:scribe), _) => "S"
      (some(:goose), _) => "G"
      (none, some(:scribe)) => "s"
      (none, some(:goose)) => "g"
      (none, none) => if board.yard.is_open(square) { "." } else { "#" }
    })
  }

  List.filled_by(yard.width, row => Text(marks[row * yard.width..(row + 1) * yard.width]))
}

pub fn diary_of(turns: [Str]) -> Diary { Diary { turns: turns.map(words => turn(words)) } }

// A finished game against the Goose, which the scribe could have won at turn 23. It ends 10 to 14.
pub const squandered: List<Str> = [
  "gray 2 north", "white 3 south", "blue 3 north", "white 2 south", "plum 1 east",
  "4: gold 3 south", "plum 2 north", "gold 3 west", "plum 3 north", "gold 2 east", "blue 1 south",
  "2: gold 1 south", "plum 3 west", "red 1 east", "blue 3 north", "gold 3 east", "10: blue 1 north",
  "red 3 east", "blue 3 east", "gold 3 north", "gray 3 east", "7: gold 1 south", "5: blue 2 south",
  "9: red 1 south", "plum 3 west", "red 3 south",
]

// This one ends 4 to 15, with the scribe writing hopeless orders.
pub const overrun: List<Str> = [
  "blue 1 west", "white 3 south", "gray 3 north", "gold 3 south", "gray 2 north", "red 1 west",
  "blue 2 north", "red 2 south", "blue 2 east", "red 1 south", "1: blue 2 north", "red 2 south",
  "blue 1 east", "white 2 north", "plum 3 west", "13: red 2 east", "plum 2 west", "gold 1 west",
  "3: gray 3 east", "2: gold 2 south", "1: gray 1 north", "4: red 2 east", "gray 2 north",
  "white 2 west", "gray 2 west", "white 3 south",
]

// This one ends 12 to 13, when the scribe's last order lets the goose win at once.
pub const close_run: List<Str> = [
  "plum 1 west", "white 3 south", "plum 3 north", "gold 2 south", "blue 3 north", "red 3 east",
  "blue 1 east", "white 2 south", "blue 2 north", "red 1 west", "gray 3 north", "white 3 west",
  "gray 2 north", "red 3 west", "plum 3 south", "8: white 1 south", "7: gray 3 east",
  "white 3 north", "blue 2 west", "white 3 east", "gray 2 east", "white 1 north",
]

// This one ends 12 to 17, though the scribe never slips.
pub const blameless: List<Str> = [
  "blue 3 north", "white 3 south", "gray 3 north", "gold 3 south", "blue 3 east", "white 1 north",
  "plum 3 west", "gold 3 west", "gray 1 south", "white 2 west", "gray 3 east", "white 1 south",
  "plum 2 north", "white 2 west", "gray 1 west", "4: gold 1 south", "5: blue 2 east",
  "gold 3 south", "gray 3 north", "6: white 1 south", "11: blue 1 east", "white 2 north",
  "blue 3 south", "gold 2 south",
]
