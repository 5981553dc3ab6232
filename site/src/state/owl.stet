// The owl runs the goose's search for the scribe, and gives its counsel during a game and its
// verdict afterward.
import ../rules/diary { Diary }
import ../rules/game { Game, Turn }
import ../rules/search { Survey }
import ../rules/verdict { Slip }
import ./going_over
import ./hand
import ./scrolling
import ./session
import ./thinking

var answer: (Game, Survey)? = none

// Counsel is only good for the position that it was given in.
pub live counsel: Survey? = if @answer is some((game, survey)) and game == session.game {
  survey
} else {
  none
}

task forget_counsel {
  restart on session.game

  @answer = none
}

pub action consult() {
  restart if running

  game = session.game
  survey = await thinking.aside(() => verdict.counsel(game))
  @answer = (game, survey)
  scrolling.show_counsel()
}

// Puts a turn on show, and leaves it to the scribe to take.
pub fn show(turn: Turn) {
  match turn {
    :write(order) => {
      hand.put_down_quill()
      hand.reach_for(order)
      scrolling.show_yard()
    }
    :revise(line, order) => {
      hand.begin_draft(line)
      hand.choose(order)
    }
  }
}

var weighed: (Diary, List<Slip>)? = none

// The slips in the game that's being gone over. It's none until the owl has weighed that very game.
pub live slips: List<Slip>? = if @weighed is some((diary, found))
    and diary == going_over.review?.diary {
  found
} else {
  none
}

task weigh_turns {
  restart on going_over.review?.diary

  diary = going_over.review?.diary else return
  found = await thinking.aside(() => verdict.slips(diary))
  @weighed = (diary, found)
}

pub fn show_slip(slip: Slip) {
  going_over.show_turn(slip.at + 1)
  scrolling.show_scores_and_yard()
}
