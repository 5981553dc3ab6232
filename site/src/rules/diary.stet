// What's saved of a game: how it was set up, and the turns that were taken. No board is ever saved,
// so none can disagree with its record.
import json { Json }
import ./game { Game, Turn }
import ./opponent { Opponent }
import ./revision { Revision }
import ./yard { Yard }

pub data Diary is Json {
  yard: Yard = :rickyard,
  opponent: Opponent = :goose,
  // This breaks the goose's ties, in the same way for every tab.
  seed: Int = 0,
  turns: List<Turn> = [],
  // The player skipped a replay to get to the latest turn.
  follows_skip: Bool = false,
}

pub data Story { game: Game, revisions: List<Revision> }

// What a list of turns means: begin a fresh game, and take each in order.
pub spec fn played(yard: Yard, turns: [Turn]) -> Game? {
  last = turns.last() else return Game(yard)
  game = try played(yard, turns[..turns.size - 1])
  if game.allows(last) { game.after(last) } else { none }
}

// A game by the rules was one after each of its turns.
pub proof fn was_played(yard: Yard, turns: [Turn], count: Size) {
  require count <= turns.size
  claim played(yard, turns) is none or played(yard, turns[..count]) is not none

  if count < turns.size { was_played(yard, turns[..turns.size - 1], count) }
}

// Each revision is listed once, in order, with the histories from just before and after its turn.
spec fn are_revisions_in(revisions: [Revision], yard: Yard, turns: [Turn]) -> Bool {
  last = turns.last() else return revisions.is_empty()
  earlier = turns[..turns.size - 1]
  :revise(line, _) = last else return are_revisions_in(revisions, yard, earlier)
  revision = revisions.last() else return false
  revision.line == line
    and revision.before == played(yard, earlier)?.history
    and revision.after == played(yard, turns)?.history
    and are_revisions_in(revisions[..revisions.size - 1], yard, earlier)
}

// Takes the turns again from the start. It's none if any of them breaks the rules.
pub fn Diary.story(self) -> Story? {
  // A saved diary that crashed the page would crash it again at every reload.
  claim terminates
  claim never panics

  claim result?.game == played(@yard, @turns)
  claim if result is some(story) { are_revisions_in(story.revisions, @yard, @turns) }
  claim if result is some(story) { story.revisions.size == story.game.revisions }

  var game = Game(@yard), revisions = List<Revision>()
  for at, turn in @turns {
    invariant played(@yard, @turns[..at]) == game
    invariant are_revisions_in(revisions, @yard, @turns[..at])

    if not game.allows(turn) { return none }
    if turn is :revise(line, order) { revisions.push(Revision(game.history, line, order)) }
    game = game.after(turn)
  }

  Story { game, revisions }
}

// The game as it stood after its first `count` turns, which knows nothing of the later ones.
pub fn Diary.up_to(self, count: Size) -> Diary {
  require count <= @turns.size
  claim result.turns == @turns[..count]
  claim result.yard == @yard and result.opponent == @opponent and result.seed == @seed

  // The page can draw every earlier moment of a game that it can draw.
  claim @story() is none or result.story() is not none

  proof was_played(@yard, @turns, count)
  Diary { yard: @yard, opponent: @opponent, seed: @seed, turns: @turns[..count] }
}

pub fn Diary.game_after(self, count: Size) -> Game {
  require count <= @turns.size and @story() is not none
  claim result == played(@yard, @turns[..count])

  @up_to(count).story()?.game else panic("a game by the rules was one all along")
}

// The scribe's lead before the first turn, and then as it stood after each.
pub fn Diary.leads(self) -> List<Int> {
  require @story() is not none
  claim result.size == @turns.size + 1
  claim every count, lead in result {
    played(@yard, @turns[..count]) is some(game) and lead == game.board().lead(:scribe)
  }

  List.filled_by(@turns.size + 1, count => @game_after(count).board().lead(:scribe))
}

// Adds a turn that was chosen with `seen` in view. Returns false if it isn't allowed, or if the
// game has moved on since, as it can in another tab.
pub fn Diary.add(edit self, turn: Turn, seen: Diary, follows_skip: Bool = false) -> Bool {
  claim never panics

  spec before = old self
  claim result == (before == seen and played(@yard, before.turns + [turn]) is not none)
  claim @yard == before.yard and @opponent == before.opponent and @seed == before.seed
  claim @turns == if result { before.turns + [turn] } else { before.turns }
  claim @follows_skip == if result { follows_skip } else { before.follows_skip }

  // The page couldn't draw a diary that breaks the rules.
  claim before.story() is none or @story() is not none

  is_allowed = self == seen and @story() is some(story) and story.game.allows(turn)
  if not is_allowed { return false }
  @turns.push(turn)
  @follows_skip = follows_skip
  true
}

// Whether this diary, which another tab has saved, ends the replay of `earlier`'s latest turn.
pub fn Diary.interrupts(self, earlier: Diary) -> Bool {
  spec is_same_game =
    @yard == earlier.yard and @opponent == earlier.opponent and @seed == earlier.seed

  // The goose's answer doesn't, unless the player skipped to it. Nor does the same turn again.
  claim every turn: Turn {
    if is_same_game and @turns == earlier.turns + [turn] {
      result == (turn.order().side() == :scribe or @follows_skip)
    }
  }

  claim if is_same_game and @turns == earlier.turns { not result }

  // A replay never holds back another game, or more than one turn.
  claim result or is_same_game
  claim result or @turns.size <= earlier.turns.size + 1
  claim result or every at, turn in earlier.turns { @turns.get(at) == turn }

  if (@yard, @opponent, @seed) != (earlier.yard, earlier.opponent, earlier.seed) { return true }
  if @turns == earlier.turns { return false }
  latest = @turns.last() else return true
  @turns != earlier.turns + [latest] or latest.order().side() == :scribe or @follows_skip
}

// Saved text may have been edited by hand, so it's only trusted if it's a game by the rules.
pub fn read(text: Str) -> Diary? {
  claim never panics
  claim if json.try_decode<Diary>(text) is some(diary)
      and played(diary.yard, diary.turns) is not none {
    result == diary
  } else {
    result is none
  }

  diary = try json.try_decode<Diary>(text)
  if diary.story() is none { none } else { diary }
}

// A game by the rules is never lost by being saved.
pub proof fn reads_back(diary: Diary) {
  require played(diary.yard, diary.turns) is not none

  claim read(json.encode(diary)) == diary
}
