// The game in progress, which is saved after every turn, and the goose who plays it.
import ../rules/diary { Diary }
import ../rules/game { Turn }
import ../rules/opponent { Opponent }
import ../rules/search { Survey }
import ../rules/yard { Yard }
import ./going_over
import ./saves
import ./thinking

const goose_pause = 900ms
const rewind_pause = 1300ms
const line_pause = 550ms

// A replay stays with the diary that it began with, even if the goose answers in another tab.
var replaying: Diary? = none
var last_skipped: Diary? = none

// This tab has already shown this diary's latest turn, so it mustn't replay that for a new bird.
var caught_up_to: Diary? = saves.current

// The rest of the page only sees this diary, so a review can't give away a later revision.
live shown: Diary = going_over.shown else @replaying else saves.current

live story = @shown.story() else panic("only games by the rules are read or saved")

pub live game = @story.game
pub live revisions = @story.revisions
pub live turns = @shown.turns

// These are about the turns to come, so they don't wait for a replay to end.
pub live opponent = saves.current.opponent
pub live can_change_opponent = not saves.current.is_finished()

// The turn that a second try began from, numbered from 1.
pub live retried_turn: Int? = saves.current.retry.map(retry => retry.start + 1)

// This goes by the turns on show, but a change of opponent ends it at once.
pub live is_answer_repeated = Diary { ..saves.current, turns: @turns }.is_answer_repeated()

// What the goose searched through for its latest turn, if it chose that afresh.
pub var goose_survey: Survey? = none

// While a revision is being played out on the yard, this is how many lines have been replayed.
pub var replayed: Size? = none

live is_waiting_for_turn = @replayed is none and going_over.review is none and not @game.is_over()
pub live is_scribes_turn = @is_waiting_for_turn and @game.mover == :scribe
pub live is_gooses_turn = @is_waiting_for_turn and @game.mover == :goose

pub fn play(turn: Turn) {
  seen = @shown
  follows_skip = @last_skipped is some(skipped) and skipped.is_at_same_turn(seen)
  was_added = saves.edit_diary(it => it.add(turn, seen, follows_skip: follows_skip))
  if was_added { replay_any_revision() }
}

pub fn start(yard: Yard, opponent: Opponent) {
  saves.set_diary(Diary { yard, opponent, seed: Random.below(1_000_000) })
  leave_last_game()
}

pub fn play_again() { start(@game.history.yard, @opponent) }

pub fn change_opponent(bird: Opponent) {
  saves.read_again()
  if saves.current.change_to(bird) is some(change) { saves.set_change(change) }
}

// Whichever tab changed the bird, the new one hasn't weighed anything yet.
task forget_survey {
  restart on @opponent

  @goose_survey = none
}

pub fn go_over() {
  if @game.is_over() { going_over.begin(saves.current) }
}

// Plays on from just before the turn that's on show.
pub fn try_again() {
  open = going_over.review else return
  (at, seen) = (open.count - 1, open.diary)
  if saves.edit_diary(it => it.try_again(at, seen)) { leave_last_game() }
}

pub fn go_back() {
  seen = saves.current
  if saves.edit_diary(it => it.go_back(seen)) { leave_last_game() }
}

// A change of opponent ends with its game or try, since a later one may have the same yard, seed
// and start.
fn leave_last_game() {
  saves.drop_change()
  clear_the_stage()
}

// Ends whatever this tab was showing of the game as it was.
fn clear_the_stage() {
  stop_replay()
  going_over.close()
  @goose_survey = none

  // A second try can come to the very same diary again, and that replay hasn't been seen or
  // skipped.
  @last_skipped = none
  @caught_up_to = none
}

// Another tab has saved. Its revision is replayed here too, so that this tab doesn't answer for the
// goose while that one is still showing it.
pub fn catch_up() {
  if @replaying is some(earlier) and not saves.current.interrupts(earlier) { return }
  if @caught_up_to is some(earlier) and saves.current.is_at_same_turn(earlier) { return }
  clear_the_stage()
  replay_any_revision()
}

// For the same reason, a tab that's just been opened replays a revision that's still unanswered.
task join_replay {
  if @game.mover == :goose { replay_any_revision() }
}

fn replay_any_revision() {
  @caught_up_to = saves.current
  if saves.current.line_to_replay() is some(line) { replay_from(line) }
}

action replay_from(line: Size) {
  restart if running

  @replaying = saves.current
  @replayed = line
  await sleep(rewind_pause)
  for count in line + 1..=@game.history.size() {
    @replayed = count
    await sleep(line_pause)
  }

  finish_replay()
}

pub fn skip_replay() {
  @last_skipped = @replaying else return
  finish_replay()
}

fn finish_replay() {
  was_answered = @turns != saves.current.turns
  stop_replay()
  if was_answered { catch_up() }
}

fn stop_replay() {
  replay_from.stop()
  @replaying = none
  @replayed = none
}

task goose_plays {
  run while @is_gooses_turn
  restart on saves.current

  await sleep(goose_pause)

  // A search might not give that answer again, since another bird may have given it, and a game
  // may be older than seeds are.
  if saves.current.precedent() is some(earlier) { return play(earlier) }

  (position, bird, seed) = (@game, @opponent, saves.current.seed)
  decision = await thinking.aside(() => bird.decide(position, seed))
  made = decision else return
  @goose_survey = made.survey
  play(made.turn)
}
