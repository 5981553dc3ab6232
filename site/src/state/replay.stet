// Plays a revision out on the yard, a line at a time, and just once in each tab.
import ../rules/diary { Diary }
import ./session

const rewind_pause = 1300ms
const line_pause = 550ms

// How far this tab has got with showing a diary's latest turn.
type Progress = playing(Diary) | skipped(Diary) | shown(Diary)

var progress: Progress? = none

// While a revision is being played out, this is how many lines have been replayed.
pub var lines_played: Size? = none

// A replay stays with the diary that it began with, even if the goose answers in another tab.
pub live playing: Diary? = if @progress is some(:playing(diary)) { diary } else { none }

// Whether this tab should leave what it has shown, and go on to `saved`. Another bird is no reason
// to, and a replay goes on until it's interrupted.
pub fn is_overtaken_by(saved: Diary) -> Bool {
  match @progress {
    some(:playing(diary)) => saved.interrupts(diary)
    some(:skipped(diary) | :shown(diary)) => not saved.is_at_same_turn(diary)
    none => true
  }
}

pub fn was_skipped(seen: Diary) -> Bool {
  @progress is some(:skipped(diary)) and diary.is_at_same_turn(seen)
}

// Shows a diary's latest turn, with a replay if it's a revision.
pub fn show_latest(diary: Diary) {
  if diary.line_to_replay() is some(line) { play_out(diary, line) } else { count_as_shown(diary) }
}

pub fn count_as_shown(diary: Diary) { @progress = :shown(diary) }

action play_out(diary: Diary, line: Size) {
  restart if running

  @progress = :playing(diary)
  @lines_played = line
  await sleep(rewind_pause)
  for count in line + 1..=session.game.history.size() {
    @lines_played = count
    await sleep(line_pause)
  }

  finish(:shown(diary))
}

pub fn skip() {
  if @playing is some(diary) { finish(:skipped(diary)) }
}

// The goose may have answered in another tab meanwhile.
fn finish(ending: Progress) {
  reset()
  @progress = ending
  session.catch_up()
}

// Stops any replay, and forgets what has been shown or skipped, since a second try can come to the
// very same diary again.
pub fn reset() {
  play_out.stop()
  @progress = none
  @lines_played = none
}
