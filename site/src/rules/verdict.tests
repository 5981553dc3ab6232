import ./helpers { diary_of, game_after, turn }
import ./samples { blameless, close_run, overrun, squandered }

// Each slip's turn, numbered from 1 as on the page, and its cost.
fn costs(turns: [Str]) -> List<(Int, Cost)> {
  slips(diary_of(turns)).map(slip => (slip.at + 1, slip.cost))
}

test "a sure win passed up is the worst slip, and a game that's already lost has no more" {
  expect costs(squandered)
    == [(23, :sure_win), (17, :tenths(62)), (7, :tenths(40)), (11, :tenths(20))]

  found = slips(diary_of(squandered))
  expect found.map(slip => slip.wisest)
    == ["gray 2 south", "gray 3 north", "5: gray 3 east", "5: plum 1 west"].map(
      words => turn(words)
    )
  expect found.map(slip => slip.taken)
    == ["5: blue 2 south", "10: blue 1 north", "plum 2 north", "blue 1 south"].map(
      words => turn(words)
    )
}

test "slips that cost the same are listed in order, and 1.8 squares isn't one" {
  expect costs(overrun)
    == [(11, :tenths(30)), (19, :tenths(30)), (1, :tenths(20)), (13, :tenths(20))]

  game = game_after(:rickyard, overrun[..6])
  wisest = counsel(game).choice() else panic("the game isn't over")
  expect search.weigh(game, wisest, 2) - search.weigh(game, turn(overrun[6]), 2) == 18
}

test "letting the goose win at the end is no slip, if there was no sure win" {
  expect costs(close_run) == [(17, :tenths(50)), (3, :tenths(32)), (1, :tenths(20))]
}

test "a game can be lost without a slip" { expect costs(blameless) == [] }
