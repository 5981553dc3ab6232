import ../helpers { diary_of, turn }
import ../samples { squandered }

test "a replay is interrupted by the player's doing, but not by the goose's answer" {
  turns: List<Str> = [
    "blue 2 north", "gold 1 south", "gray 1 north", "2: red 1 south", "1: blue 1 east",
  ]
  (revised, answered) = (diary_of(turns), diary_of(turns + ["red 1 south"]))
  expect not revised.interrupts(revised) and not answered.interrupts(revised)
  expect Diary { ..answered, follows_skip: true }.interrupts(revised)
  expect diary_of(turns + ["red 1 south", "gray 1 north"]).interrupts(revised)
  expect Diary {}.interrupts(revised) and Diary { ..answered, seed: 1 }.interrupts(revised)
}

test "a try replays its own revisions, but not the one that it began after" {
  expect diary_of(squandered[..6]).line_to_replay() == 3
  begun = retried(diary_of(squandered), 7)
  expect begun.line_to_replay() is none
  expect Diary { ..begun, turns: begun.turns + [turn("5: gray 3 east")] }.line_to_replay() == 4
}

test "going back interrupts a replay, even if the first game has just one more turn, the goose's" {
  first = diary_of(squandered)
  expect first.interrupts(Diary { ..retried(first, 25), turns: first.turns[..25] })
}
