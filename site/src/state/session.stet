// The game in progress, which is saved after every turn, and the goose who plays it.
import storage
import worker
import ../rules/diary { Diary }
import ../rules/game { Turn }

const goose_pause = 900ms

live saved = storage.slot("goose-history", Diary {}, from_text: diary.read)
live story = @saved.value.story() else panic("only games by the rules are read or saved")

pub live game = @story.game
pub live revisions = @story.revisions
pub live opponent = @saved.value.opponent
pub live is_scribes_turn = @game.mover == :scribe and not @game.is_over()
pub live is_gooses_turn = @game.mover == :goose and not @game.is_over()

pub fn play(turn: Turn) {
  seen = @saved.value
  @saved.change(it => it.add(turn, seen))
}

pub fn play_again() { @saved.set(Diary { ..@saved.value, turns: [] }) }

task goose_plays {
  run while @is_gooses_turn
  restart on @saved.value

  await sleep(goose_pause)
  (position, bird, seed) = (@game, @opponent, Random.below(1_000_000))

  // If a worker can't be started, the goose thinks on the page's own thread.
  decision = await worker.run(() => bird.decide(position, seed)) else bird.decide(position, seed)
  if decision is some(made) { play(made.turn) }
}
