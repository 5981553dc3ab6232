// Giving the goose's coming turns to another bird.
part of diary

// A change of opponent, and the Attempt that it's for, whose fields are saved beside the bird. It's
// saved apart from the diary, so that it can't overwrite a turn that another tab is saving, or be
// overwritten by one.
//
// It holds no first game, so it can't tell tries apart as `is_same_game` does. Instead, the page
// drops it whenever a game or a try is begun or left.
pub data OpponentChange is Json { yard: Yard, seed: Int, start: Size?, bird: Opponent }

fn OpponentChange.new(attempt: Attempt, bird: Opponent) -> OpponentChange {
  OpponentChange { yard: attempt.yard, seed: attempt.seed, start: attempt.start, bird }
}

fn OpponentChange.is_for(self, attempt: Attempt) -> Bool { self == OpponentChange(attempt, @bird) }

// The change that gives the goose's coming turns to another bird. It's none if that bird has them
// already, or if the game is finished.
pub fn Diary.change_to(self, bird: Opponent) -> OpponentChange? {
  spec is_over = played(@yard, @turns) is some(game) and game.is_over()
  claim (result is not none) == (bird != @opponent and not is_over)
  claim result is none or @heeding(result).opponent == bird

  // It holds whatever another tab saves of this game meanwhile, and that tab's turns stand.
  claim every other: Diary {
    if result is not none and @is_same_game(other) {
      other.heeding(result).opponent == bird and other.heeding(result).turns == other.turns
    }
  }

  if bird == @opponent or @is_finished() { return none }
  OpponentChange(@attempt(), bird)
}

// The diary with the latest change of opponent made, if that was for this game and this try at it.
pub fn Diary.heeding(self, latest: OpponentChange?) -> Diary {
  // The new bird isn't made to repeat another's answers.
  claim if latest is some(change)
      and change.yard == @yard
      and change.seed == @seed
      and change.start == @retry?.start {
    result.opponent == change.bird
      and result.turns_to_repeat().is_empty()
      and not result.is_answer_repeated()
  } else {
    result == self
  }

  // Nothing that has been played changes, in this game or in the one that it's a try at.
  claim result.yard == @yard and result.seed == @seed and result.turns == @turns
  claim result.follows_skip == @follows_skip and result.retry?.start == @retry?.start
  claim @retry is none or result.first_game() == @first_game()
  claim not is_sound(self) or is_sound(result)

  // No tab takes the change for a turn, or cuts a replay short for it.
  claim result.is_at_same_turn(self)
  claim every earlier: Diary { result.interrupts(earlier) == @interrupts(earlier) }

  change = latest else return self
  if not change.is_for(@attempt()) { return self }
  Diary { ..self, opponent: change.bird, retry: @retry?.handed_over(@opponent) }
}
