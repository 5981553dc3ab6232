import ./helpers { game_after, turn }

fn fork() -> Game {
  game_after(:rickyard, ["blue 1 east", "red 1 west", "blue 2 north", "red 1 east", "blue 1 south"])
}

test "the gosling grabs the best thing in sight, though it's in the past" {
  // Blue is out of reach now, but gold could have landed on it at line 4.
  expect Opponent.gosling.decide(fork(), each(0..5))?.turn == turn("4: gold 3 south")
}

test "each older bird looks a turn further ahead" {
  surveys = Opponent.all.map(bird => bird.decide(fork(), 0)?.survey)
  expect surveys
    == [search.survey(fork(), 1, 0), search.survey(fork(), 2, 0), search.survey(fork(), 3, 0)]
  expect surveys[0] != surveys[1] and surveys[1] != surveys[2]
}

test "only the goose gives up a square for the pleasure of revising" {
  game = game_after(:rickyard, ["gray 1 north", "white 1 west", "gray 2 north"])
  found = search.survey(game, 2, 0)
  expect (found.best_order?.worth, found.best_revision?.worth) == (some(-20), some(-30))
  expect Opponent.all.map(bird => bird.decide(game, 0)?.turn is some(:revise(_, _)))
    == [false, true, false]
}

test "the goose won't give up three squares to revise" {
  game = game_after(:rickyard, ["gray 2 north", "white 3 south", "gray 1 east"])
  found = search.survey(game, 2, 0)
  expect (found.best_order?.worth, found.best_revision?.worth) == (some(-10), some(-40))
  expect Opponent.goose.decide(game, each(0..5))?.turn is some(:write(_))
}

test "the goose gives up less than two squares to revise, and no more" {
  cheap = game_after(:rickyard, ["blue 1 east", "gold 1 east", "blue 3 north"])
  dear = game_after(:rickyard, ["gray 1 north", "white 2 south", "gray 2 north"])
  worths = [cheap, dear].map(game => {
    found = search.survey(game, 2, 0)
    (found.best_order?.worth, found.best_revision?.worth)
  })

  expect worths == [(some(-30), some(-44)), (some(-10), some(-30))]
  expect Opponent.goose.decide(cheap, 0)?.turn is some(:revise(_, _))
  expect Opponent.goose.decide(dear, 0)?.turn is some(:write(_))
}
