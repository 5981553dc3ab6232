// What's saved of a game: how it was set up, and the turns that were taken. No board is ever saved,
// so none can disagree with its record.
import json { Json }
import ./game { Game, Turn }
import ./opponent { Opponent }
import ./revision { Revision }
import ./yard { Yard }

pub data Diary is Json {
  yard: Yard = :rickyard,
  opponent: Opponent = :goose,
  turns: List<Turn> = [],
}

pub data Story { game: Game, revisions: List<Revision> }

// Takes the turns again from the start. It's none if any of them breaks the rules.
pub fn Diary.story(self) -> Story? {
  var game = Game(@yard), revisions = List<Revision>()
  for turn in @turns {
    if not game.allows(turn) { return none }
    if turn is :revise(line, order) { revisions.push(Revision(game.history, line, order)) }
    game = game.after(turn)
  }

  Story { game, revisions }
}

// Adds a turn that was chosen with `seen` in view. Returns false if it isn't allowed, or if the
// game has moved on since, as it can in another tab.
pub fn Diary.add(edit self, turn: Turn, seen: Diary) -> Bool {
  is_allowed = self == seen and @story() is some(story) and story.game.allows(turn)
  if is_allowed { @turns.push(turn) }
  is_allowed
}

// Saved text may have been edited by hand, so it's only trusted if it's a game by the rules.
pub fn read(text: Str) -> Diary? {
  diary = try json.try_decode<Diary>(text)
  if diary.story() is none { none } else { diary }
}
