// What the goose has to say about the latest round, which is a turn of the scribe's and its own
// reply.
import ./rules/game { Game, Turn, loan_turns }

type Mood =
  | greeting
  | pondering
  | gloating
  | outraged
  | hungry
  | bereaved
  | stuck
  | plotting
  | wary
  | smug
  | sour
  | victorious
  | defeated
  | level

fn mood(game: Game, turns: [Turn]) -> Mood {
  match game.outcome() {
    some(:won(:goose)) => return :victorious
    some(:won(:scribe)) => return :defeated
    some(:drawn) => return :level
    none => {}
  }

  last = turns.last() else return :greeting
  last_line = game.history.size() - 1
  if reaction(game, last, last_line) is some(found) { return found }
  if game.mover == :goose { return :pondering }
  reaction(game, turns[turns.size - 2], last_line - 1) else usual_mood(game)
}

// How the goose takes a turn that's out of the ordinary. `line` is where a new order was written.
fn reaction(game: Game, turn: Turn, line: Int) -> Mood? {
  is_own = turn.order().side() == :goose
  if turn is :revise(_, _) {
    return if is_own { :gloating } else { :outraged }
  }

  match game.history.fate(line) {
    :captures(_) => if is_own { :hungry } else { :bereaved }
    :blotted(_) if is_own => :stuck
    else => none
  }
}

fn usual_mood(game: Game) -> Mood {
  if game.ink_left() > 0 and game.quill == :goose and game.loan_left == 1 { return :plotting }
  if game.ink_left() > 0 and game.quill == :scribe and game.loan_left == loan_turns { return :wary }
  if game.board().lead(:goose) >= 0 { :smug } else { :sour }
}

fn sayings(mood: Mood) -> List<Str> {
  match mood {
    :greeting => [
      "Do write it all down, scribe. I’ll just hold on to this quill. It was mine to begin with.",
    ]
    :pondering => ["Hmm.", "Let me see…", "Is that so?"]
    :gloating => [
      "I think you’ll find that’s what I always did.",
      "A small correction. Purely clerical.",
      "You remember it differently? How sad. It’s in writing.",
    ]
    :outraged => [
      "HONK! That is not what happened. I was there!",
      "Tampering with the record? Have you no shame?",
      "Forgery! And in such poor handwriting.",
    ]
    :hungry => ["Oh, was somebody standing there?", "One monk fewer. Do note the time."]
    :bereaved => ["That was my cousin. For now.", "Enjoy it while it has still happened."]
    :stuck => ["I’m resting. Put that I’m resting."]
    :plotting => [
      "I’ve been rereading the early chapters.",
      "Such a lot of room between these lines.",
    ]
    :wary => ["Careful with that quill. It’s a relative.", "You wouldn’t. You took vows."]
    :smug => [
      "A fine yard. I’ve always owned it.",
      "Honk. Spell it properly.",
      "Posterity will be kind to me. I’ll see to it.",
    ]
    :sour => [
      "This is only a first draft.",
      "Historians will dispute this.",
      "I wouldn’t let that ink dry, if I were you.",
    ]
    :victorious => ["History is written by the geese."]
    :defeated => ["I shall be publishing my own account."]
    :level => ["A draw. Or, as I’ll tell it, a rout."]
  }
}

// A mood keeps its saying for the whole round, so that there's time to read it.
pub fn remark(game: Game, turns: [Turn]) -> Text {
  choices = sayings(mood(game, turns))
  choices[turns.size.ceil_div(2) % choices.size]
}
