// The game that's on show, and each step that changes the saved one. It has no vars, since `saves`,
// `going_over`, `replay` and `goose` each keep their own.
import ../rules/diary { Diary }
import ../rules/game { Turn }
import ../rules/opponent { Opponent }
import ../rules/yard { Yard }
import ./going_over
import ./goose
import ./replay
import ./saves

// The rest of the page only sees this diary, so a review can't give away a later revision.
live shown: Diary = going_over.shown else replay.playing else saves.current

live story = @shown.story() else panic("only games by the rules are read or saved")

pub live game = @story.game
pub live revisions = @story.revisions
pub live turns = @shown.turns

// These are about the turns to come, so they don't wait for a replay to end.
pub live opponent = saves.current.opponent
pub live can_change_opponent = not saves.current.is_finished()

// The turn that a second try began from, numbered from 1.
pub live retried_turn: Int? = saves.current.retry.map(retry => retry.start + 1)

live is_waiting_for_turn =
  replay.playing is none and going_over.review is none and not @game.is_over()

pub live is_scribes_turn = @is_waiting_for_turn and @game.mover == :scribe
pub live is_gooses_turn = @is_waiting_for_turn and @game.mover == :goose

pub fn go_over() {
  if @game.is_over() { going_over.begin(saves.current) }
}

pub fn play(turn: Turn) {
  seen = @shown
  follows_skip = replay.was_skipped(seen)
  was_added = saves.edit_diary(it => it.add(turn, seen, follows_skip: follows_skip))
  if was_added { replay.show_latest(saves.current) }
}

pub fn start(yard: Yard, opponent: Opponent) {
  saves.set_diary(Diary { yard, opponent, seed: Random.below(1_000_000) })
  leave_last_game()
}

pub fn play_again() { start(@game.history.yard, @opponent) }

pub fn change_opponent(bird: Opponent) {
  saves.read_again()
  if saves.current.change_to(bird) is some(change) { saves.set_change(change) }
}

// Plays on from just before the turn that's on show.
pub fn try_again() {
  open = going_over.review else return
  (at, seen) = (open.count - 1, open.diary)
  if saves.edit_diary(it => it.try_again(at, seen)) { leave_last_game() }
}

pub fn go_back() {
  seen = saves.current
  if saves.edit_diary(it => it.go_back(seen)) { leave_last_game() }
}

// A change of opponent ends with its game or try, since a later one may have the same yard, seed
// and start.
fn leave_last_game() {
  saves.drop_change()
  clear_the_stage()
}

// Ends whatever this tab was showing of the game as it was.
fn clear_the_stage() {
  replay.reset()
  going_over.close()
  goose.forget_survey()
}

// Goes on to whatever another tab has saved. Its revision is replayed here too, so that this tab
// doesn't answer for the goose while that one is still showing it.
pub fn catch_up() {
  if not replay.is_overtaken_by(saves.current) { return }
  clear_the_stage()
  replay.show_latest(saves.current)
}

// For the same reason, a tab that's just been opened replays a revision that's still unanswered.
task join_game {
  saved = saves.current
  if @game.mover == :goose { replay.show_latest(saved) } else { replay.count_as_shown(saved) }
}
