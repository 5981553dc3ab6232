// The three birds that the scribe can play against.
import ./game { Game, Turn }
import ./minimax { last_line_is_final, true_worth, winning_worth_is_safe }
import ./search { Depth, Survey }

// A vain bird will give up some tenths of a square for the pleasure of revising.
pub table Opponent | title: Str       | nature: Str                                     | depth: Depth | vanity: Int {
  gosling          | "The Gosling"    | "Grabs whatever looks best right now."          | 1            | 0
  goose            | "The Goose"      | "Expects your reply, but can’t resist a quill." | 2            | 20
  gander           | "The Old Gander" | "Thinks three turns ahead, and holds grudges."  | 3            | 0
}

pub data Decision { turn: Turn, survey: Survey }

// How much a bird likes a turn: what it's worth as far ahead as the bird looks, and its vanity too
// if it's a revision.
spec fn appeal(bird: Opponent, game: Game, turn: Turn) -> Int {
  true_worth(game, turn, bird.depth) + if turn is :revise(_, _) { bird.vanity } else { 0 }
}

pub fn Opponent.decide(self, game: Game, seed: Int) -> Decision? {
  // The game would wait forever for a goose that crashed or never finished thinking.
  claim terminates
  claim never panics except ["deep recursion"]

  claim (result is none) == game.is_over()
  claim if result is some(decision) { game.allows(decision.turn) }
  claim if result is some(decision) {
    every turn: Turn {
      not game.allows(turn) or appeal(self, game, turn) <= appeal(self, game, decision.turn)
    }
  }

  claim if result is some(decision) { decision.survey == search.survey(game, @depth, seed) }

  survey = search.survey(game, @depth, seed)
  Decision { turn: try survey.choice(vanity: @vanity), survey }
}

// However vain it is, a bird that could win with the last line never throws that away. It wins at
// once, or else it revises and leaves its rival no winning reply.
pub proof fn keeps_a_win(bird: Opponent, game: Game, seed: Int, winning: Turn, reply: Turn) {
  require game.allows(winning) and game.after(winning).outcome() == :won(game.mover)

  claim if bird.decide(game, seed) returns some(decision) {
    next = game.after(decision.turn)
    next.outcome() == :won(game.mover)
      or (not next.is_over()
        and (not next.allows(reply) or next.after(reply).outcome() != :won(next.mover)))
  }

  last_line_is_final(game, winning, bird.depth)
  if bird.decide(game, seed) is some(decision) {
    winning_worth_is_safe(game, decision.turn, bird.depth, reply)
  }
}
