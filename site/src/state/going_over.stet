// Going over a finished game, which is this tab's own affair and saves nothing.
import ../rules/diary { Diary }

// The game, and how many of its turns are on show.
pub data Review { diary: Diary, count: Size }

pub var review: Review? = none

// The game as it stood after those turns.
pub live shown: Diary? = @review.map(open => open.diary.up_to(open.count))

pub fn begin(finished: Diary) { @review = Review { diary: finished, count: 0 } }

// There's nothing to show beyond either end of the game, so the review then stays where it is.
pub fn show_turn(count: Int) {
  if edit @review is some(open) and 0 <= count <= open.diary.turns.size { open.count = count }
}

pub fn step(turns: Int) {
  if @review is some(open) { show_turn(open.count + turns) }
}

pub fn close() { @review = none }
