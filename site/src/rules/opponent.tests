import ./helpers { game_after, turn }

fn fork() -> Game {
  game_after(:rickyard, ["blue 1 east", "red 1 west", "blue 2 north", "red 1 east", "blue 1 south"])
}

test "the gosling grabs the best thing in sight, though it's in the past" {
  // Blue is out of reach now, but gold could have landed on it at line 4.
  expect Opponent.gosling.decide(fork(), each(0..5))?.turn == turn("4: gold 3 south")
}

test "each older bird looks a turn further ahead" {
  surveys = Opponent.all.map(bird => bird.decide(fork(), 0)?.survey)
  expect surveys
    == [search.survey(fork(), 1, 0), search.survey(fork(), 2, 0), search.survey(fork(), 3, 0)]
  expect surveys[0] != surveys[1] and surveys[1] != surveys[2]
}
