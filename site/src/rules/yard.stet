// The ground that the game is played on: its squares, the compass, and what stands in the way.

pub const width = 6
pub const square_count = width * width

// Squares are numbered as a page is read, from the northwest corner.
pub type Square = Int where 0 <= it < square_count

pub fn column(square: Square) -> Int { square % width }
pub fn row(square: Square) -> Int { square / width }

pub table Direction | eastward: Int | southward: Int {
  north             | 0             | -1
  east              | 1             | 0
  south             | 0             | 1
  west              | -1            | 0
}

pub const max_steps = 3

pub type Steps = Int where 1 <= it <= max_steps

// The square that's some steps away, or none if that's beyond the fence.
pub fn square_toward(from: Square, direction: Direction, steps: Steps) -> Square? {
  claim (result is none)
    == not (0 <= column(from) + direction.eastward * steps < width
      and 0 <= row(from) + direction.southward * steps < width)

  // Nobody walks off one edge and comes back at another.
  claim if result is some(to) {
    column(to) == column(from) + direction.eastward * steps
      and row(to) == row(from) + direction.southward * steps
  }

  to_column = column(from) + direction.eastward * steps
  to_row = row(from) + direction.southward * steps
  if not (0 <= to_column < width and 0 <= to_row < width) { return none }
  to_row * width + to_column
}

pub type Obstacle = pond | haystack | tree

pub table Yard | title: Str {
  millpond     | "The Millpond"
  rickyard     | "The Rickyard"
  orchard      | "The Orchard"
}

pub table obstacle(yard: Yard, square: Square) -> Obstacle? {
  :millpond | 14 or 15 or 20 or 21 => :pond
  :rickyard | 13 or 22             => :haystack
  :orchard  | 8 or 16 or 19 or 27  => :tree
  _         | _                    => none
}

pub fn Yard.is_open(self, square: Square) -> Bool { obstacle(self, square) is none }

// Each yard looks the same from both ends, so neither side has better ground.
claim every yard: Yard {
  every square: Square {
    yard.is_open(square) == yard.is_open(square_count - 1 - square)
  }
}
