import ./rules/helpers { game_after, turn }
import ./rules/samples { ambush, pacing }

fn mood_after(turns: [Str]) -> Mood {
  mood(game_after(:rickyard, turns), turns.map(words => turn(words)))
}

test "the goose's mood follows the latest round" {
  expect mood_after([]) == :greeting
  expect mood_after(ambush) == :gloating and mood_after(ambush + ["1: blue 1 east"]) == :outraged
  expect mood_after(["blue 1 east", "gold 3 south", "blue 2 north"]) == :bereaved
  expect mood_after(["blue 1 east", "gold 3 south", "gray 1 north", "gold 2 south"]) == :hungry
  expect mood_after(pacing(1)) == :pondering and mood_after(pacing(2)) == :smug
  expect mood_after(["blue 3 north", "red 1 south"]) == :sour
  expect mood_after(["blue 1 east", "gold 3 south", "blue 2 north", "red 1 south"]) == :bereaved
  expect mood_after(pacing(4)) == :plotting and mood_after(pacing(6)) == :wary
  expect mood_after(pacing(19) + ["gold 2 south"]) == :victorious
}
