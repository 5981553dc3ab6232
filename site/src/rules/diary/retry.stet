// Second tries: beginning one, going back from one, and the answers that the goose repeats in one.
part of diary

// What makes a game a second try. It began with `start` turns already taken, and it keeps the turns
// of the first game, whose yard and seed it shares.
pub data Retry is Json { start: Size, first_turns: List<Turn>, handover: Handover? = none }

// What a try keeps once the opponent has been changed, in it or in a try that it came from. It no
// longer shares the first game's bird, and the goose no longer repeats that game's answers. Apart
// from claims, only the four methods below ask whether a try has one.
pub data Handover is Json { first_opponent: Opponent, turns_to_repeat: List<Turn> }

// The bird that finished the first game, if the try's own is `present`.
fn Retry.first_opponent(self, present: Opponent) -> Opponent {
  @handover?.first_opponent else present
}

// The earlier game whose answers the goose gives again, for as long as the scribe follows it.
fn Retry.turns_to_repeat(self) -> List<Turn> { @handover?.turns_to_repeat else @first_turns }

// The try once another bird has taken over from `present`, with no answers left to repeat.
fn Retry.handed_over(self, present: Opponent) -> Retry {
  handover = Handover { first_opponent: @first_opponent(present), turns_to_repeat: [] }
  Retry { ..self, handover }
}

// A further try, which is begun from this one once that has ended with `turns`.
fn Retry.further(self, start: Size, turns: [Turn]) -> Retry {
  handover = @handover.map(earlier => Handover { ..earlier, turns_to_repeat: turns })
  Retry { ..self, start, handover }
}

// The game that a second try was begun from, however many tries ago. Any other is its own.
pub fn Diary.first_game(self) -> Diary {
  claim result.yard == @yard and result.seed == @seed
  claim result.opponent == (@retry?.handover?.first_opponent else @opponent)
  claim result.turns == (@retry?.first_turns else @turns) and result.retry is none

  opponent = @retry?.first_opponent(@opponent) else @opponent
  turns = @retry?.first_turns else @turns
  Diary { ..self, opponent, turns, follows_skip: false, retry: none }
}

// Begins a second try from just before one of the scribe's turns in `seen`, which is finished.
// Returns false if it's no such turn, or if another tab has changed the game.
pub fn Diary.try_again(edit self, at: Size, seen: Diary) -> Bool {
  spec before = old self
  claim result
    == (before == seen
      and played(seen.yard, seen.turns) is some(finished)
      and finished.is_over()
      and at < seen.turns.size
      and played(seen.yard, seen.turns[..at])?.mover == :scribe)

  claim @yard == before.yard and @opponent == before.opponent and @seed == before.seed
  claim if result { @turns == before.turns[..at] and @retry?.start == at } else { self == before }
  claim if result { @line_to_replay() is none and @interrupts(before) }
  claim if result { not @is_answer_repeated() }

  // The seed can't repeat a try that had several birds, so its answers are kept.
  claim if result {
    @turns_to_repeat()
      == if before.retry?.handover is none { before.first_game().turns } else { before.turns }
  }

  // The first game is never lost, and nor is the try when the page is reloaded.
  claim @first_game() == before.first_game()
  claim not is_sound(before) or is_sound(self)

  is_allowed = self == seen and @is_finished() and at < @turns.size
  if not is_allowed or @game_after(at).mover != :scribe { return false }
  retry = @retry?.further(at, @turns) else Retry { start: at, first_turns: @turns }
  self = Diary { ..@up_to(at), retry }
  true
}

// Drops a second try, however far it has got, and restores the first game. Returns false if this
// isn't a try at the same first game as `seen`, as when another tab has begun a new one.
pub fn Diary.go_back(edit self, seen: Diary) -> Bool {
  spec before = old self
  claim result == (before.retry is not none and before.first_game() == seen.first_game())
  claim self == if result { before.first_game() } else { before }
  claim if result and is_sound(before) {
    is_sound(self) and @is_finished() and @line_to_replay() is none
  }

  first = @first_game()
  if @retry is none or first != seen.first_game() { return false }
  self = first
  true
}

fn Diary.turns_to_repeat(self) -> List<Turn> { @retry?.turns_to_repeat() else [] }

// What came next in the earlier game, if a second try has repeated all of it so far.
pub fn Diary.precedent(self) -> Turn? {
  spec earlier = @retry?.handover?.turns_to_repeat else @retry?.first_turns
  claim every turn: Turn {
    (result == turn)
      == (earlier is some(turns)
        and @turns.size < turns.size
        and turns[..@turns.size + 1] == @turns + [turn])
  }

  // The goose would never finish its turn if this were refused.
  claim if is_sound(self) and result is some(turn) { played(@yard, @turns + [turn]) is not none }

  to_repeat = @turns_to_repeat()
  next = try to_repeat.get(@turns.size)
  proof was_played(@yard, to_repeat, @turns.size + 1)
  if to_repeat[..@turns.size] == @turns { next } else { none }
}

// Whether the goose's latest answer was that precedent. One from before a try began wasn't.
pub fn Diary.is_answer_repeated(self) -> Bool {
  at = @turns.find_last_where(turn => turn.order().side() == :goose) else return false
  asked = Diary { ..self, turns: @turns[..at] }
  @retry is some(retry) and retry.start <= at and asked.precedent() == @turns[at]
}
