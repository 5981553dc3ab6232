// The three birds that the scribe can play against.
import ./game { Game, Turn }
import ./search { Depth, Survey }

// A vain bird will give up some tenths of a square for the pleasure of revising.
pub table Opponent | title: Str       | nature: Str                                     | depth: Depth | vanity: Int {
  gosling          | "The Gosling"    | "Grabs whatever looks best right now."          | 1            | 0
  goose            | "The Goose"      | "Expects your reply, but can’t resist a quill." | 2            | 20
  gander           | "The Old Gander" | "Thinks three turns ahead, and holds grudges."  | 3            | 0
}

pub data Decision { turn: Turn, survey: Survey }

pub fn Opponent.decide(self, game: Game, seed: Int) -> Decision? {
  claim (result is none) == game.is_over()
  claim if result is some(decision) { game.allows(decision.turn) }

  survey = search.survey(game, @depth, seed)
  Decision { turn: try survey.choice(vanity: @vanity), survey }
}
