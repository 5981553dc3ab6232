// What's saved of a game: how it was set up, and the turns that were taken. No board is ever saved,
// so none can disagree with its record.
import json { Json }
import ./game { Game, Turn }
import ./opponent { Opponent }
import ./revision { Revision }
import ./yard { Yard }

pub data Diary is Json {
  yard: Yard = :rickyard,
  opponent: Opponent = :goose,
  // This breaks the goose's ties, in the same way for every tab.
  seed: Int = 0,
  turns: List<Turn> = [],
}

pub data Story { game: Game, revisions: List<Revision> }

// What a list of turns means: begin a fresh game, and take each in order.
pub spec fn played(yard: Yard, turns: [Turn]) -> Game? {
  last = turns.last() else return Game(yard)
  game = try played(yard, turns[..turns.size - 1])
  if game.allows(last) { game.after(last) } else { none }
}

// Each revision is listed once, in order, with the histories from just before and after its turn.
spec fn are_revisions_in(revisions: [Revision], yard: Yard, turns: [Turn]) -> Bool {
  last = turns.last() else return revisions.is_empty()
  earlier = turns[..turns.size - 1]
  :revise(line, _) = last else return are_revisions_in(revisions, yard, earlier)
  revision = revisions.last() else return false
  revision.line == line
    and revision.before == played(yard, earlier)?.history
    and revision.after == played(yard, turns)?.history
    and are_revisions_in(revisions[..revisions.size - 1], yard, earlier)
}

// Takes the turns again from the start. It's none if any of them breaks the rules.
pub fn Diary.story(self) -> Story? {
  // A saved diary that crashed the page would crash it again at every reload.
  claim terminates
  claim never panics

  claim result?.game == played(@yard, @turns)
  claim if result is some(story) { are_revisions_in(story.revisions, @yard, @turns) }
  claim if result is some(story) { story.revisions.size == story.game.revisions }

  var game = Game(@yard), revisions = List<Revision>()
  for at, turn in @turns {
    invariant played(@yard, @turns[..at]) == game
    invariant are_revisions_in(revisions, @yard, @turns[..at])

    if not game.allows(turn) { return none }
    if turn is :revise(line, order) { revisions.push(Revision(game.history, line, order)) }
    game = game.after(turn)
  }

  Story { game, revisions }
}

// Adds a turn that was chosen with `seen` in view. Returns false if it isn't allowed, or if the
// game has moved on since, as it can in another tab.
pub fn Diary.add(edit self, turn: Turn, seen: Diary) -> Bool {
  claim never panics

  spec before = old self
  claim result == (before == seen and played(@yard, before.turns + [turn]) is not none)
  claim @yard == before.yard and @opponent == before.opponent and @seed == before.seed
  claim @turns == if result { before.turns + [turn] } else { before.turns }

  // The page couldn't draw a diary that breaks the rules.
  claim before.story() is none or @story() is not none

  is_allowed = self == seen and @story() is some(story) and story.game.allows(turn)
  if is_allowed { @turns.push(turn) }
  is_allowed
}

// Saved text may have been edited by hand, so it's only trusted if it's a game by the rules.
pub fn read(text: Str) -> Diary? {
  claim never panics
  claim if json.try_decode<Diary>(text) is some(diary)
      and played(diary.yard, diary.turns) is not none {
    result == diary
  } else {
    result is none
  }

  diary = try json.try_decode<Diary>(text)
  if diary.story() is none { none } else { diary }
}

// A game by the rules is never lost by being saved.
pub proof fn reads_back(diary: Diary) {
  require played(diary.yard, diary.turns) is not none

  claim read(json.encode(diary)) == diary
}
