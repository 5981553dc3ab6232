// What's saved of a game: how it was set up, and the turns that were taken. No board is ever saved,
// so none can disagree with its record.
import json { Json }
import ./game { Game, Turn }
import ./opponent { Opponent }
import ./revision { Revision }
import ./yard { Yard }

pub data Diary is Json {
  yard: Yard = :rickyard,
  // This bird chooses the goose's coming turns. Others may have chosen the earlier ones.
  opponent: Opponent = :goose,
  // This breaks the goose's ties, in the same way for every tab.
  seed: Int = 0,
  turns: List<Turn> = [],
  // The player skipped a replay to get to the latest turn.
  follows_skip: Bool = false,
  retry: Retry? = none,
}

// What makes a game a second try. It began with `start` turns already taken, and it keeps the turns
// of the first game, whose yard and seed it shares.
pub data Retry is Json { start: Size, first_turns: List<Turn>, handover: Handover? = none }

// What a try keeps once the opponent has been changed, in it or in a try that it came from. It no
// longer shares the first game's bird, and the goose no longer repeats that game's answers.
pub data Handover is Json { first_opponent: Opponent, turns_to_repeat: List<Turn> }

// A change of opponent, and the game and the try that it's for. It's saved apart from the diary, so
// that it can't overwrite a turn that another tab is saving, or be overwritten by one.
pub data OpponentChange is Json { yard: Yard, seed: Int, start: Size?, bird: Opponent }

pub data Story { game: Game, revisions: List<Revision> }

// What a list of turns means: begin a fresh game, and take each in order.
pub spec fn played(yard: Yard, turns: [Turn]) -> Game? {
  last = turns.last() else return Game(yard)
  game = try played(yard, turns[..turns.size - 1])
  if game.allows(last) { game.after(last) } else { none }
}

// The game is by the rules. If it's a second try, so is the first game, and that's finished.
pub spec fn is_sound(diary: Diary) -> Bool {
  played(diary.yard, diary.turns) is not none
    and if diary.retry is some(retry) {
      retry.start <= diary.turns.size
        and played(diary.yard, retry.first_turns) is some(first)
        and first.is_over()
        and played(diary.yard, diary.turns_to_repeat()) is not none
    }
}

// A game by the rules was one after each of its turns.
pub proof fn was_played(yard: Yard, turns: [Turn], count: Size) {
  require count <= turns.size
  claim played(yard, turns) is none or played(yard, turns[..count]) is not none

  if count < turns.size { was_played(yard, turns[..turns.size - 1], count) }
}

// Each revision is listed once, in order, with the histories from just before and after its turn.
spec fn are_revisions_in(revisions: [Revision], yard: Yard, turns: [Turn]) -> Bool {
  last = turns.last() else return revisions.is_empty()
  earlier = turns[..turns.size - 1]
  :revise(line, _) = last else return are_revisions_in(revisions, yard, earlier)
  revision = revisions.last() else return false
  revision.line == line
    and revision.before == played(yard, earlier)?.history
    and revision.after == played(yard, turns)?.history
    and are_revisions_in(revisions[..revisions.size - 1], yard, earlier)
}

// Takes the turns again from the start. It's none if any of them breaks the rules.
pub fn Diary.story(self) -> Story? {
  // A saved diary that crashed the page would crash it again at every reload.
  claim terminates
  claim never panics

  claim result?.game == played(@yard, @turns)
  claim if result is some(story) { are_revisions_in(story.revisions, @yard, @turns) }
  claim if result is some(story) { story.revisions.size == story.game.revisions }

  var game = Game(@yard), revisions = List<Revision>()
  for at, turn in @turns {
    invariant played(@yard, @turns[..at]) == game
    invariant are_revisions_in(revisions, @yard, @turns[..at])

    if not game.allows(turn) { return none }
    if turn is :revise(line, order) { revisions.push(Revision(game.history, line, order)) }
    game = game.after(turn)
  }

  Story { game, revisions }
}

// The game as it stood after its first `count` turns, which knows nothing of the later ones.
pub fn Diary.up_to(self, count: Size) -> Diary {
  require count <= @turns.size
  claim result.turns == @turns[..count]
  claim result.yard == @yard and result.opponent == @opponent and result.seed == @seed

  // The page can draw every earlier moment of a game that it can draw.
  claim @story() is none or result.story() is not none

  proof was_played(@yard, @turns, count)
  Diary { yard: @yard, opponent: @opponent, seed: @seed, turns: @turns[..count], retry: none }
}

pub fn Diary.game_after(self, count: Size) -> Game {
  require count <= @turns.size and @story() is not none
  claim result == played(@yard, @turns[..count])

  @up_to(count).story()?.game else panic("a game by the rules was one all along")
}

// The scribe's lead before the first turn, and then as it stood after each.
pub fn Diary.leads(self) -> List<Int> {
  require @story() is not none
  claim result.size == @turns.size + 1
  claim every count, lead in result {
    played(@yard, @turns[..count]) is some(game) and lead == game.board().lead(:scribe)
  }

  List.filled_by(@turns.size + 1, count => @game_after(count).board().lead(:scribe))
}

// Adds a turn that was chosen with `seen` in view. Returns false if it isn't allowed, or if the
// game has moved on since, as it can in another tab.
pub fn Diary.add(edit self, turn: Turn, seen: Diary, follows_skip: Bool = false) -> Bool {
  claim never panics

  spec before = old self
  claim result == (before == seen and played(@yard, before.turns + [turn]) is not none)
  claim @yard == before.yard and @opponent == before.opponent and @seed == before.seed
  claim @turns == if result { before.turns + [turn] } else { before.turns }
  claim @follows_skip == if result { follows_skip } else { before.follows_skip }

  // Nothing that's played in a second try changes the first game.
  claim @retry == before.retry and @is_same_game(before)

  // An answer is called repeated exactly when it's the precedent, until the goose answers again.
  claim if result and is_sound(before) {
    @is_answer_repeated()
      == if turn.order().side() == :goose {
        before.precedent() == turn
      } else {
        before.is_answer_repeated()
      }
  }

  // The page couldn't draw a diary that breaks the rules.
  claim before.story() is none or @story() is not none
  claim not is_sound(before) or is_sound(self)

  is_allowed = self == seen and @story() is some(story) and story.game.allows(turn)
  if not is_allowed { return false }
  @turns.push(turn)
  @follows_skip = follows_skip
  true
}

// The game that a second try was begun from, however many tries ago. Any other is its own.
pub fn Diary.first_game(self) -> Diary {
  claim result.yard == @yard and result.seed == @seed
  claim result.opponent == (@retry?.handover?.first_opponent else @opponent)
  claim result.turns == (@retry?.first_turns else @turns) and result.retry is none

  opponent = @retry?.handover?.first_opponent else @opponent
  turns = @retry?.first_turns else @turns
  Diary { ..self, opponent, turns, follows_skip: false, retry: none }
}

pub fn Diary.is_finished(self) -> Bool { @story() is some(story) and story.game.is_over() }

// The change that gives the goose's coming turns to another bird. It's none if that bird has them
// already, or if the game is finished.
pub fn Diary.change_to(self, bird: Opponent) -> OpponentChange? {
  spec is_over = played(@yard, @turns) is some(game) and game.is_over()
  claim (result is not none) == (bird != @opponent and not is_over)
  claim result is none or @heeding(result).opponent == bird

  // It holds whatever another tab saves of this game meanwhile, and that tab's turns stand.
  claim every other: Diary {
    if result is not none and @is_same_game(other) {
      other.heeding(result).opponent == bird and other.heeding(result).turns == other.turns
    }
  }

  if bird == @opponent or @is_finished() { return none }
  OpponentChange { yard: @yard, seed: @seed, start: @retry?.start, bird }
}

// The diary with the latest change of opponent made, if that was for this game and this try at it.
pub fn Diary.heeding(self, latest: OpponentChange?) -> Diary {
  // The new bird isn't made to repeat another's answers.
  claim if latest is some(change)
      and change.yard == @yard
      and change.seed == @seed
      and change.start == @retry?.start {
    result.opponent == change.bird
      and result.turns_to_repeat().is_empty()
      and not result.is_answer_repeated()
  } else {
    result == self
  }

  // Nothing that has been played changes, in this game or in the one that it's a try at.
  claim result.yard == @yard and result.seed == @seed and result.turns == @turns
  claim result.follows_skip == @follows_skip and result.retry?.start == @retry?.start
  claim @retry is none or result.first_game() == @first_game()
  claim not is_sound(self) or is_sound(result)

  // No tab takes the change for a turn, or cuts a replay short for it.
  claim result.is_at_same_turn(self)
  claim every earlier: Diary { result.interrupts(earlier) == @interrupts(earlier) }

  change = latest else return self
  if (change.yard, change.seed, change.start) != (@yard, @seed, @retry?.start) { return self }
  handover = Handover { first_opponent: @first_game().opponent, turns_to_repeat: [] }
  Diary { ..self, opponent: change.bird, retry: @retry.map(retry => Retry { ..retry, handover }) }
}

// Begins a second try from just before one of the scribe's turns in `seen`, which is finished.
// Returns false if it's no such turn, or if another tab has changed the game.
pub fn Diary.try_again(edit self, at: Size, seen: Diary) -> Bool {
  spec before = old self
  claim result
    == (before == seen
      and played(seen.yard, seen.turns) is some(finished)
      and finished.is_over()
      and at < seen.turns.size
      and played(seen.yard, seen.turns[..at])?.mover == :scribe)

  claim @yard == before.yard and @opponent == before.opponent and @seed == before.seed
  claim if result { @turns == before.turns[..at] and @retry?.start == at } else { self == before }
  claim if result { @line_to_replay() is none and @interrupts(before) }
  claim if result { not @is_answer_repeated() }

  // The seed can't repeat a try that had several birds, so its answers are kept.
  claim if result {
    @turns_to_repeat()
      == if before.retry?.handover is none { before.first_game().turns } else { before.turns }
  }

  // The first game is never lost, and nor is the try when the page is reloaded.
  claim @first_game() == before.first_game()
  claim not is_sound(before) or is_sound(self)

  is_allowed = self == seen and @is_finished() and at < @turns.size
  if not is_allowed or @game_after(at).mover != :scribe { return false }
  handover = (@retry?.handover).map(earlier => Handover { ..earlier, turns_to_repeat: @turns })
  retry = Retry { start: at, first_turns: @first_game().turns, handover }
  self = Diary { ..@up_to(at), retry }
  true
}

// Drops a second try, however far it has got, and restores the first game. Returns false if this
// isn't a try at the same first game as `seen`, as when another tab has begun a new one.
pub fn Diary.go_back(edit self, seen: Diary) -> Bool {
  spec before = old self
  claim result == (before.retry is not none and before.first_game() == seen.first_game())
  claim self == if result { before.first_game() } else { before }
  claim if result and is_sound(before) {
    is_sound(self) and @is_finished() and @line_to_replay() is none
  }

  first = @first_game()
  if @retry is none or first != seen.first_game() { return false }
  self = first
  true
}

// The earlier game whose answers the goose gives again, for as long as the scribe follows it.
fn Diary.turns_to_repeat(self) -> List<Turn> {
  retry = @retry else return []
  retry.handover?.turns_to_repeat else retry.first_turns
}

// What came next in that earlier game, if a second try has repeated all of it so far.
pub fn Diary.precedent(self) -> Turn? {
  spec earlier = @retry?.handover?.turns_to_repeat else @retry?.first_turns
  claim every turn: Turn {
    (result == turn)
      == (earlier is some(turns)
        and @turns.size < turns.size
        and turns[..@turns.size + 1] == @turns + [turn])
  }

  // The goose would never finish its turn if this were refused.
  claim if is_sound(self) and result is some(turn) { played(@yard, @turns + [turn]) is not none }

  to_repeat = @turns_to_repeat()
  next = try to_repeat.get(@turns.size)
  proof was_played(@yard, to_repeat, @turns.size + 1)
  if to_repeat[..@turns.size] == @turns { next } else { none }
}

// Whether the goose's latest answer was that precedent. One from before a try began wasn't.
pub fn Diary.is_answer_repeated(self) -> Bool {
  at = @turns.find_last_where(turn => turn.order().side() == :goose) else return false
  asked = Diary { ..self, turns: @turns[..at] }
  @retry is some(retry) and retry.start <= at and asked.precedent() == @turns[at]
}

// The line that the latest turn rewrote, unless that turn is from before a second try began.
pub fn Diary.line_to_replay(self) -> Size? {
  if @retry?.start == @turns.size { return none }
  if @turns.last() is some(:revise(line, _)) { line } else { none }
}

// It's still the same game, and the same try at it, if turns were taken or the bird was changed.
fn Diary.is_same_game(self, other: Diary) -> Bool {
  (@yard, @seed, @retry?.start) == (other.yard, other.seed, other.retry?.start)
    and (@retry is none or @first_game() == other.first_game())
}

pub fn Diary.is_at_same_turn(self, other: Diary) -> Bool {
  @is_same_game(other) and @turns == other.turns
}

// Whether this diary, which another tab has saved, ends the replay of `earlier`'s latest turn.
pub fn Diary.interrupts(self, earlier: Diary) -> Bool {
  spec is_same_game = @yard == earlier.yard
    and @seed == earlier.seed
    and @retry?.start == earlier.retry?.start
    and if @retry is not none { @first_game() == earlier.first_game() }

  // The goose's answer doesn't, unless the player skipped to it. Nor does the same turn again.
  claim every turn: Turn {
    if is_same_game and @turns == earlier.turns + [turn] {
      result == (turn.order().side() == :scribe or @follows_skip)
    }
  }

  claim if is_same_game and @turns == earlier.turns { not result }

  // A replay never holds back another game or another try, or more than one turn.
  claim result or is_same_game
  claim result or @turns.size <= earlier.turns.size + 1
  claim result or every at, turn in earlier.turns { @turns.get(at) == turn }

  if not @is_same_game(earlier) { return true }
  if @turns == earlier.turns { return false }
  latest = @turns.last() else return true
  @turns != earlier.turns + [latest] or latest.order().side() == :scribe or @follows_skip
}

// Saved text may have been edited by hand, so it's only trusted if it's a game by the rules.
pub fn read(text: Str) -> Diary? {
  claim never panics
  claim if json.try_decode<Diary>(text) is some(diary) and is_sound(diary) {
    result == diary
  } else {
    result is none
  }

  diary = try json.try_decode<Diary>(text)
  if diary.retry is some(retry)
      and not (retry.start <= diary.turns.size and diary.first_game().is_finished()) {
    return none
  }

  if Diary { yard: diary.yard, turns: diary.turns_to_repeat() }.story() is none { return none }
  if diary.story() is none { none } else { diary }
}

// A game by the rules is never lost by being saved.
pub proof fn reads_back(diary: Diary) {
  require is_sound(diary)

  claim read(json.encode(diary)) == diary
}
