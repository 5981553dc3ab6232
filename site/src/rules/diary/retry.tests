import ../helpers { diary_of, turn }
import ../samples { squandered }

test "a second try keeps the first game, even if it's begun from another try" {
  first = Diary { ..diary_of(squandered), yard: :rickyard, opponent: :gander, seed: 41 }
  var diary = retried(first, 23)
  for words in ["gray 2 south", "gold 3 west"] {
    seen = copy diary
    expect diary.add(turn(words), seen)
  }

  diary = read(json.encode(retried(diary, 7))) else panic("a try reads back")
  expect diary.turns == first.turns[..6] and diary.retry?.start == 6
  expect not diary.go_back(Diary { ..first, seed: 42 })
  expect diary.go_back(retried(first, 1)) and diary == first
  expect not diary.go_back(first)
}

test "only a turn of the scribe's in a finished game can be tried again" {
  (finished, unfinished) = (diary_of(squandered), diary_of(squandered[..25]))
  var diary = copy finished
  expect not diary.try_again(7, finished) and not diary.try_again(26, finished)
  expect not diary.try_again(6, unfinished) and diary == finished

  diary = copy unfinished
  expect not diary.try_again(6, unfinished) and diary == unfinished
}

test "a try follows the first game only until they part" {
  begun = retried(diary_of(squandered), 7)
  expect Diary { ..begun, turns: begun.turns + [turn("plum 2 north")] }.precedent()
    == turn("gold 3 west")
  expect Diary { ..begun, turns: begun.turns + [turn("plum 1 north")] }.precedent() is none
  expect diary_of(squandered[..7]).precedent() is none
}

test "a try can't be read unless its first game is finished and by the rules" {
  turns = diary_of(squandered).turns
  damaged = each(
    Retry { start: 6, first_turns: turns[..25] },
    Retry { start: 6, first_turns: turns[1..] },
    Retry { start: 8, first_turns: turns },
  )
  expect read(json.encode(Diary { turns: turns[..6], retry: damaged })) is none
}

test "a try can't be read if the goose would repeat turns that break the rules" {
  turns = diary_of(squandered).turns
  handover = Handover { first_opponent: :goose, turns_to_repeat: turns[..1] + turns }
  retry = Retry { start: 0, first_turns: turns, handover }
  expect read(json.encode(Diary { retry })) is none
}

test "a try that was saved before opponents could be changed can still be read" {
  first = Diary { ..diary_of(squandered), opponent: :gander }
  text = json.encode(retried(first, 7)).replace(`,"handover":null`, "")
  expect not text.contains("handover")
  expect read(text) == retried(first, 7) and read(text)?.first_game() == first
}
