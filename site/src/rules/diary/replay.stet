// When a diary's latest turn is replayed on the yard, and what ends that replay early.
part of diary

// The line that the latest turn rewrote, unless that turn is from before a second try began.
pub fn Diary.line_to_replay(self) -> Size? {
  if @retry?.start == @turns.size { return none }
  if @turns.last() is some(:revise(line, _)) { line } else { none }
}

// Whether this diary, which another tab has saved, ends the replay of `earlier`'s latest turn.
pub fn Diary.interrupts(self, earlier: Diary) -> Bool {
  spec is_same_game = @yard == earlier.yard
    and @seed == earlier.seed
    and @retry?.start == earlier.retry?.start
    and if @retry is not none { @first_game() == earlier.first_game() }

  // The goose's answer doesn't, unless the player skipped to it. Nor does the same turn again.
  claim every turn: Turn {
    if is_same_game and @turns == earlier.turns + [turn] {
      result == (turn.order().side() == :scribe or @follows_skip)
    }
  }

  claim if is_same_game and @turns == earlier.turns { not result }

  // A replay never holds back another game or another try, or more than one turn.
  claim result or is_same_game
  claim result or @turns.size <= earlier.turns.size + 1
  claim result or every at, turn in earlier.turns { @turns.get(at) == turn }

  if not @is_same_game(earlier) { return true }
  if @turns == earlier.turns { return false }
  latest = @turns.last() else return true
  @turns != earlier.turns + [latest] or latest.order().side() == :scribe or @follows_skip
}
