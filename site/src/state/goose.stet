// Takes the goose's turns. Every tab does, so that the game goes on whichever of them are closed.
import ../rules/diary { Diary }
import ../rules/search { Survey }
import ./saves
import ./session
import ./thinking

const pause = 900ms

// What the goose searched through for its latest turn, if it chose that afresh in this tab.
pub var survey: Survey? = none

// This goes by the turns on show, but a change of opponent ends it at once.
pub live is_answer_repeated = Diary { ..saves.current, turns: session.turns }.is_answer_repeated()

task answer {
  run while session.is_gooses_turn
  restart on saves.current

  await sleep(pause)

  // A search might not give that answer again, since another bird may have given it, and a game
  // may be older than seeds are.
  if saves.current.precedent() is some(earlier) { return session.play(earlier) }

  (position, bird, seed) = (session.game, session.opponent, saves.current.seed)
  decision = await thinking.aside(() => bird.decide(position, seed))
  made = decision else return
  @survey = made.survey
  session.play(made.turn)
}

pub fn forget_survey() { @survey = none }

// Whichever tab changed the bird, the new one hasn't weighed anything yet.
task follow_opponent {
  restart on session.opponent

  forget_survey()
}
