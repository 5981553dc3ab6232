import ../helpers { diary_of, turn }
import ../samples { squandered }

fn changed(diary: Diary, bird: Opponent) -> Diary {
  change = diary.change_to(bird) else panic("the change is allowed")
  read(json.encode(diary.heeding(change))) else panic("a change reads back")
}

test "the opponent can be changed after any turn but the last, and nothing else changes" {
  diary = Diary { ..diary_of(squandered[..each(0..26)]), seed: 41, follows_skip: true }
  expect changed(diary, :gosling) == Diary { ..diary, opponent: :gosling }
  expect changed(changed(diary, :gander), :goose) == diary
}

test "choosing the present bird changes nothing, and nor does any in a finished game" {
  (before, bird) = each(
    (diary_of(squandered[..6]), Opponent.goose),
    (retried(diary_of(squandered), 7), Opponent.goose),
    (diary_of(squandered), Opponent.gosling),
  )
  expect before.change_to(bird) is none
}

test "a change is for one game, and one try at it" {
  first = diary_of(squandered)
  change = retried(first, 7).change_to(:gosling)
  expect retried(first, 7).heeding(change).opponent == :gosling
  other = each(
    first,
    retried(first, 9),
    Diary { ..retried(first, 7), seed: 1 },
    Diary { ..retried(first, 7), yard: :orchard },
  )
  expect other.heeding(change) == other
}

test "the first game keeps its bird, through changes and further tries" {
  first = diary_of(squandered)
  second = changed(changed(retried(first, 23), :gosling), :gander)
  var third = retried(continued(second, ["gray 2 south", "gold 3 west"]), 7)
  expect third.opponent == :gander
  expect third.go_back(second) and third == first
}

test "a change ends the repeating of answers, and a further try repeats the changed one's" {
  second = continued(retried(diary_of(squandered), 25), ["plum 3 west"])
  expect second.precedent() == turn("red 3 south")
  expect changed(second, :gosling).precedent() is none
  expect changed(changed(second, :gosling), :goose).precedent() is none

  third = retried(continued(changed(second, :gosling), ["red 1 south"]), 25)
  expect continued(third, ["plum 3 west"]).precedent() == turn("red 1 south")
}
