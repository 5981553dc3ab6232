// What's saved of a game: how it was set up, and the turns that were taken. No board is ever saved,
// so none can disagree with its record. Second tries, changes of opponent, and when a revision is
// replayed each have a part of their own, in diary/.
import json { Json }
import ./game { Game, Turn }
import ./opponent { Opponent }
import ./revision { Revision }
import ./yard { Yard }

part diary/retry, diary/opponent_change, diary/replay

pub data Diary is Json {
  yard: Yard = :rickyard,
  // This bird chooses the goose's coming turns. Others may have chosen the earlier ones.
  opponent: Opponent = :goose,
  // This breaks the goose's ties, in the same way for every tab.
  seed: Int = 0,
  turns: List<Turn> = [],
  // The player skipped a replay to get to the latest turn.
  follows_skip: Bool = false,
  retry: Retry? = none,
}

// Which game a diary is of, and which try at it. `start` is none unless it's a second try. Taking
// turns and changing the bird leave this as it was.
data Attempt { yard: Yard, seed: Int, start: Size? }

pub data Story { game: Game, revisions: List<Revision> }

// What a list of turns means: begin a fresh game, and take each in order.
pub spec fn played(yard: Yard, turns: [Turn]) -> Game? {
  last = turns.last() else return Game(yard)
  game = try played(yard, turns[..turns.size - 1])
  if game.allows(last) { game.after(last) } else { none }
}

// The game is by the rules. If it's a second try, so is the first game, and that's finished.
pub spec fn is_sound(diary: Diary) -> Bool {
  played(diary.yard, diary.turns) is not none
    and if diary.retry is some(retry) {
      retry.start <= diary.turns.size
        and played(diary.yard, retry.first_turns) is some(first)
        and first.is_over()
        and played(diary.yard, diary.turns_to_repeat()) is not none
    }
}

// A game by the rules was one after each of its turns.
pub proof fn was_played(yard: Yard, turns: [Turn], count: Size) {
  require count <= turns.size
  claim played(yard, turns) is none or played(yard, turns[..count]) is not none

  if count < turns.size { was_played(yard, turns[..turns.size - 1], count) }
}

// Each revision is listed once, in order, with the histories from just before and after its turn.
spec fn are_revisions_in(revisions: [Revision], yard: Yard, turns: [Turn]) -> Bool {
  last = turns.last() else return revisions.is_empty()
  earlier = turns[..turns.size - 1]
  :revise(line, _) = last else return are_revisions_in(revisions, yard, earlier)
  revision = revisions.last() else return false
  revision.line == line
    and revision.before == played(yard, earlier)?.history
    and revision.after == played(yard, turns)?.history
    and are_revisions_in(revisions[..revisions.size - 1], yard, earlier)
}

// Takes the turns again from the start. It's none if any of them breaks the rules.
pub fn Diary.story(self) -> Story? {
  // A saved diary that crashed the page would crash it again at every reload.
  claim terminates
  claim never panics

  claim result?.game == played(@yard, @turns)
  claim if result is some(story) { are_revisions_in(story.revisions, @yard, @turns) }
  claim if result is some(story) { story.revisions.size == story.game.revisions }

  var game = Game(@yard), revisions = List<Revision>()
  for at, turn in @turns {
    invariant played(@yard, @turns[..at]) == game
    invariant are_revisions_in(revisions, @yard, @turns[..at])

    if not game.allows(turn) { return none }
    if turn is :revise(line, order) { revisions.push(Revision(game.history, line, order)) }
    game = game.after(turn)
  }

  Story { game, revisions }
}

// The game as it stood after its first `count` turns, which knows nothing of the later ones.
pub fn Diary.up_to(self, count: Size) -> Diary {
  require count <= @turns.size
  claim result.turns == @turns[..count]
  claim result.yard == @yard and result.opponent == @opponent and result.seed == @seed

  // The page can draw every earlier moment of a game that it can draw.
  claim @story() is none or result.story() is not none

  proof was_played(@yard, @turns, count)
  Diary { yard: @yard, opponent: @opponent, seed: @seed, turns: @turns[..count], retry: none }
}

pub fn Diary.game_after(self, count: Size) -> Game {
  require count <= @turns.size and @story() is not none
  claim result == played(@yard, @turns[..count])

  @up_to(count).story()?.game else panic("a game by the rules was one all along")
}

// The scribe's lead before the first turn, and then as it stood after each.
pub fn Diary.leads(self) -> List<Int> {
  require @story() is not none
  claim result.size == @turns.size + 1
  claim every count, lead in result {
    played(@yard, @turns[..count]) is some(game) and lead == game.board().lead(:scribe)
  }

  List.filled_by(@turns.size + 1, count => @game_after(count).board().lead(:scribe))
}

// Adds a turn that was chosen with `seen` in view. Returns false if it isn't allowed, or if the
// game has moved on since, as it can in another tab.
pub fn Diary.add(edit self, turn: Turn, seen: Diary, follows_skip: Bool = false) -> Bool {
  claim never panics

  spec before = old self
  claim result == (before == seen and played(@yard, before.turns + [turn]) is not none)
  claim @yard == before.yard and @opponent == before.opponent and @seed == before.seed
  claim @turns == if result { before.turns + [turn] } else { before.turns }
  claim @follows_skip == if result { follows_skip } else { before.follows_skip }

  // Nothing that's played in a second try changes the first game.
  claim @retry == before.retry and @is_same_game(before)

  // An answer is called repeated exactly when it's the precedent, until the goose answers again.
  claim if result and is_sound(before) {
    @is_answer_repeated()
      == if turn.order().side() == :goose {
        before.precedent() == turn
      } else {
        before.is_answer_repeated()
      }
  }

  // The page couldn't draw a diary that breaks the rules.
  claim before.story() is none or @story() is not none
  claim not is_sound(before) or is_sound(self)

  is_allowed = self == seen and @story() is some(story) and story.game.allows(turn)
  if not is_allowed { return false }
  @turns.push(turn)
  @follows_skip = follows_skip
  true
}

pub fn Diary.is_finished(self) -> Bool { @story() is some(story) and story.game.is_over() }

fn Diary.attempt(self) -> Attempt { Attempt { yard: @yard, seed: @seed, start: @retry?.start } }

// Two games can share a yard and a seed, as those from before there were seeds do. A second try
// keeps its first game, so two tries are told apart by that as well.
fn Diary.is_same_game(self, other: Diary) -> Bool {
  @attempt() == other.attempt() and (@retry is none or @first_game() == other.first_game())
}

pub fn Diary.is_at_same_turn(self, other: Diary) -> Bool {
  @is_same_game(other) and @turns == other.turns
}

// Saved text may have been edited by hand, so it's only trusted if it's a game by the rules.
pub fn read(text: Str) -> Diary? {
  claim never panics
  claim if json.try_decode<Diary>(text) is some(diary) and is_sound(diary) {
    result == diary
  } else {
    result is none
  }

  diary = try json.try_decode<Diary>(text)
  if diary.retry is some(retry)
      and not (retry.start <= diary.turns.size and diary.first_game().is_finished()) {
    return none
  }

  if Diary { yard: diary.yard, turns: diary.turns_to_repeat() }.story() is none { return none }
  if diary.story() is none { none } else { diary }
}

// A game by the rules is never lost by being saved.
pub proof fn reads_back(diary: Diary) {
  require is_sound(diary)

  claim read(json.encode(diary)) == diary
}
