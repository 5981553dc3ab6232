import ./helpers { diary_of, game_after, turn }
import ./samples { squandered }

test "a diary gives back its game, and both histories of each revision" {
  turns = ["blue 2 north", "gold 1 south", "gray 1 north", "2: red 1 south", "1: blue 1 east"]
  diary = diary_of(turns)
  expect read(json.encode(diary)) == diary

  story = diary.story() else panic("the turns are allowed")
  expect story.game == game_after(:rickyard, turns)
  [first, second] = story.revisions else panic("there were two revisions")
  expect first.before == game_after(:rickyard, turns[..3]).history
  expect first.after == second.before and second.after == story.game.history
}

test "a diary that breaks the rules can't be read" {
  expect read("honk") is none
  expect read(json.encode(diary_of(["gold 1 south"]))) is none
  expect read(json.encode(diary_of(["blue 2 north", "gold 1 south", "1: blue 1 east"]))) is none
  expect read(json.encode(diary_of(["blue 2 north", "9: gold 1 south"]))) is none
}

test "a turn is dropped if it's illegal, or was chosen for a game that has moved on" {
  var diary = Diary {}
  expect not diary.add(turn("gray 1 west"), Diary {})
  expect diary.add(turn("gray 1 north"), Diary {})
  expect not diary.add(turn("gold 1 south"), Diary {})
  expect diary == diary_of(["gray 1 north"])
}

test "a game that was saved without a seed can still be read" {
  text = `{"yard":"rickyard","opponent":"goose","turns":[{"write":{"piece":"gray","steps":1,"direction":"north"}}]}`
  expect read(text) == diary_of(["gray 1 north"])
}

test "a replay is interrupted by the player's doing, but not by the goose's answer" {
  turns: List<Str> = [
    "blue 2 north", "gold 1 south", "gray 1 north", "2: red 1 south", "1: blue 1 east",
  ]
  (revised, answered) = (diary_of(turns), diary_of(turns + ["red 1 south"]))
  expect not revised.interrupts(revised) and not answered.interrupts(revised)
  expect Diary { ..answered, follows_skip: true }.interrupts(revised)
  expect diary_of(turns + ["red 1 south", "gray 1 north"]).interrupts(revised)
  expect Diary {}.interrupts(revised) and Diary { ..answered, seed: 1 }.interrupts(revised)
}

fn retried(take diary: Diary, number: Int) -> Diary {
  seen = copy diary
  expect diary.try_again(number - 1, seen)
  diary
}

test "a second try keeps the first game, even if it's begun from another try" {
  first = Diary { ..diary_of(squandered), yard: :rickyard, opponent: :gander, seed: 41 }
  var diary = retried(first, 23)
  for words in ["gray 2 south", "gold 3 west"] {
    seen = copy diary
    expect diary.add(turn(words), seen)
  }

  diary = read(json.encode(retried(diary, 7))) else panic("a try reads back")
  expect diary.turns == first.turns[..6] and diary.retry?.start == 6
  expect not diary.go_back(Diary { ..first, seed: 42 })
  expect diary.go_back(retried(first, 1)) and diary == first
  expect not diary.go_back(first)
}

test "only a turn of the scribe's in a finished game can be tried again" {
  (finished, unfinished) = (diary_of(squandered), diary_of(squandered[..25]))
  var diary = copy finished
  expect not diary.try_again(7, finished) and not diary.try_again(26, finished)
  expect not diary.try_again(6, unfinished) and diary == finished

  diary = copy unfinished
  expect not diary.try_again(6, unfinished) and diary == unfinished
}

test "a try can't be read unless its first game is finished and by the rules" {
  turns = diary_of(squandered).turns
  damaged = each(
    Retry { start: 6, first_turns: turns[..25] },
    Retry { start: 6, first_turns: turns[1..] },
    Retry { start: 8, first_turns: turns },
  )
  expect read(json.encode(Diary { turns: turns[..6], retry: damaged })) is none
}

test "a try follows the first game only until they part" {
  begun = retried(diary_of(squandered), 7)
  expect Diary { ..begun, turns: begun.turns + [turn("plum 2 north")] }.precedent()
    == turn("gold 3 west")
  expect Diary { ..begun, turns: begun.turns + [turn("plum 1 north")] }.precedent() is none
  expect diary_of(squandered[..7]).precedent() is none
}

test "a try replays its own revisions, but not the one that it began after" {
  expect diary_of(squandered[..6]).line_to_replay() == 3
  begun = retried(diary_of(squandered), 7)
  expect begun.line_to_replay() is none
  expect Diary { ..begun, turns: begun.turns + [turn("5: gray 3 east")] }.line_to_replay() == 4
}

test "going back interrupts a replay, even if the first game has just one more turn, the goose's" {
  first = diary_of(squandered)
  expect first.interrupts(Diary { ..retried(first, 25), turns: first.turns[..25] })
}

fn changed(diary: Diary, bird: Opponent) -> Diary {
  change = diary.change_to(bird) else panic("the change is allowed")
  read(json.encode(diary.heeding(change))) else panic("a change reads back")
}

fn continued(take diary: Diary, turns: [Str]) -> Diary {
  for words in turns {
    seen = copy diary
    expect diary.add(turn(words), seen)
  }

  diary
}

test "the opponent can be changed after any turn but the last, and nothing else changes" {
  diary = Diary { ..diary_of(squandered[..each(0..26)]), seed: 41, follows_skip: true }
  expect changed(diary, :gosling) == Diary { ..diary, opponent: :gosling }
  expect changed(changed(diary, :gander), :goose) == diary
}

test "choosing the present bird changes nothing, and nor does any in a finished game" {
  (before, bird) = each(
    (diary_of(squandered[..6]), Opponent.goose),
    (retried(diary_of(squandered), 7), Opponent.goose),
    (diary_of(squandered), Opponent.gosling),
  )
  expect before.change_to(bird) is none
}

test "a change is for one game, and one try at it" {
  first = diary_of(squandered)
  change = retried(first, 7).change_to(:gosling)
  expect retried(first, 7).heeding(change).opponent == :gosling
  other = each(
    first,
    retried(first, 9),
    Diary { ..retried(first, 7), seed: 1 },
    Diary { ..retried(first, 7), yard: :orchard },
  )
  expect other.heeding(change) == other
}

test "the first game keeps its bird, through changes and further tries" {
  first = diary_of(squandered)
  second = changed(changed(retried(first, 23), :gosling), :gander)
  var third = retried(continued(second, ["gray 2 south", "gold 3 west"]), 7)
  expect third.opponent == :gander
  expect third.go_back(second) and third == first
}

test "a change ends the repeating of answers, and a further try repeats the changed one's" {
  second = continued(retried(diary_of(squandered), 25), ["plum 3 west"])
  expect second.precedent() == turn("red 3 south")
  expect changed(second, :gosling).precedent() is none
  expect changed(changed(second, :gosling), :goose).precedent() is none

  third = retried(continued(changed(second, :gosling), ["red 1 south"]), 25)
  expect continued(third, ["plum 3 west"]).precedent() == turn("red 1 south")
}

test "a try that was saved before opponents could be changed can still be read" {
  first = Diary { ..diary_of(squandered), opponent: :gander }
  text = json.encode(retried(first, 7)).replace(`,"handover":null`, "")
  expect not text.contains("handover")
  expect read(text) == retried(first, 7) and read(text)?.first_game() == first
}

test "a try can't be read if the goose would repeat turns that break the rules" {
  turns = diary_of(squandered).turns
  handover = Handover { first_opponent: :goose, turns_to_repeat: turns[..1] + turns }
  retry = Retry { start: 0, first_turns: turns, handover }
  expect read(json.encode(Diary { retry })) is none
}
