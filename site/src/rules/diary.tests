import ./helpers { diary_of, game_after, turn }

// The tests in diary/ use these two.
fn retried(take diary: Diary, number: Int) -> Diary {
  seen = copy diary
  expect diary.try_again(number - 1, seen)
  diary
}

fn continued(take diary: Diary, turns: [Str]) -> Diary {
  for words in turns {
    seen = copy diary
    expect diary.add(turn(words), seen)
  }

  diary
}

test "a diary gives back its game, and both histories of each revision" {
  turns = ["blue 2 north", "gold 1 south", "gray 1 north", "2: red 1 south", "1: blue 1 east"]
  diary = diary_of(turns)
  expect read(json.encode(diary)) == diary

  story = diary.story() else panic("the turns are allowed")
  expect story.game == game_after(:rickyard, turns)
  [first, second] = story.revisions else panic("there were two revisions")
  expect first.before == game_after(:rickyard, turns[..3]).history
  expect first.after == second.before and second.after == story.game.history
}

test "a diary that breaks the rules can't be read" {
  expect read("honk") is none
  expect read(json.encode(diary_of(["gold 1 south"]))) is none
  expect read(json.encode(diary_of(["blue 2 north", "gold 1 south", "1: blue 1 east"]))) is none
  expect read(json.encode(diary_of(["blue 2 north", "9: gold 1 south"]))) is none
}

test "a turn is dropped if it's illegal, or was chosen for a game that has moved on" {
  var diary = Diary {}
  expect not diary.add(turn("gray 1 west"), Diary {})
  expect diary.add(turn("gray 1 north"), Diary {})
  expect not diary.add(turn("gold 1 south"), Diary {})
  expect diary == diary_of(["gray 1 north"])
}

test "a game that was saved without a seed can still be read" {
  text = `{"yard":"rickyard","opponent":"goose","turns":[{"write":{"piece":"gray","steps":1,"direction":"north"}}]}`
  expect read(text) == diary_of(["gray 1 north"])
}
