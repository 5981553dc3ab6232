// The sample games of the rules' tests and the page's. All are in the Rickyard, and their turns are
// written as `helpers.turn` reads them.

// Turns in which gray and white pace up and down, so that each side holds four squares.
pub fn pacing(line_count: Int) -> List<Str> {
  round = ["gray 1 north", "white 1 south", "gray 1 south", "white 1 north"]
  List.filled_by(line_count, line => round[line % 4])
}

// The goose has rewritten line 2, so that line 4 captures blue and line 5 is blotted. The scribe
// has the quill, and holds 5 squares to the goose's 7.
pub const ambush: List<Str> = [
  "blue 2 north", "gold 1 south", "gray 1 north", "gold 3 south", "blue 3 north", "2: gold 1 west",
]

// The goose has nothing to capture now, but would have had if line 2 had gone west.
pub const before_ambush: List<Str> = [
  "blue 2 north", "gold 1 south", "plum 1 east", "gold 3 south", "blue 3 north",
]

// The scribe has lost every piece, but has the quill for two more turns.
pub const rout: List<Str> = [
  "gray 1 east", "gold 3 south", "blue 1 east", "gold 2 south", "plum 1 east", "gold 2 west",
  "plum 3 north", "white 2 south",
]

// A finished game against the Goose, which the scribe could have won at turn 23. It ends 10 to 14.
pub const squandered: List<Str> = [
  "gray 2 north", "white 3 south", "blue 3 north", "white 2 south", "plum 1 east",
  "4: gold 3 south", "plum 2 north", "gold 3 west", "plum 3 north", "gold 2 east", "blue 1 south",
  "2: gold 1 south", "plum 3 west", "red 1 east", "blue 3 north", "gold 3 east", "10: blue 1 north",
  "red 3 east", "blue 3 east", "gold 3 north", "gray 3 east", "7: gold 1 south", "5: blue 2 south",
  "9: red 1 south", "plum 3 west", "red 3 south",
]

// This one ends 4 to 15, with the scribe writing hopeless orders.
pub const overrun: List<Str> = [
  "blue 1 west", "white 3 south", "gray 3 north", "gold 3 south", "gray 2 north", "red 1 west",
  "blue 2 north", "red 2 south", "blue 2 east", "red 1 south", "1: blue 2 north", "red 2 south",
  "blue 1 east", "white 2 north", "plum 3 west", "13: red 2 east", "plum 2 west", "gold 1 west",
  "3: gray 3 east", "2: gold 2 south", "1: gray 1 north", "4: red 2 east", "gray 2 north",
  "white 2 west", "gray 2 west", "white 3 south",
]

// This one ends 12 to 13, when the scribe's last order lets the goose win at once.
pub const close_run: List<Str> = [
  "plum 1 west", "white 3 south", "plum 3 north", "gold 2 south", "blue 3 north", "red 3 east",
  "blue 1 east", "white 2 south", "blue 2 north", "red 1 west", "gray 3 north", "white 3 west",
  "gray 2 north", "red 3 west", "plum 3 south", "8: white 1 south", "7: gray 3 east",
  "white 3 north", "blue 2 west", "white 3 east", "gray 2 east", "white 1 north",
]

// This one ends 12 to 17, though the scribe never slips.
pub const blameless: List<Str> = [
  "blue 3 north", "white 3 south", "gray 3 north", "gold 3 south", "blue 3 east", "white 1 north",
  "plum 3 west", "gold 3 west", "gray 1 south", "white 2 west", "gray 3 east", "white 1 south",
  "plum 2 north", "white 2 west", "gray 1 west", "4: gold 1 south", "5: blue 2 east",
  "gold 3 south", "gray 3 north", "6: white 1 south", "11: blue 1 east", "white 2 north",
  "blue 3 south", "gold 2 south",
]
