// What the page keeps in the browser's storage, and what it does if that fails.
import test_tabs { open_blank_tab, open_tab, wait }
import ./pages {
  change_key, change_to, give, load_game, named_bird, open_game, storage_key, try_turn,
  written_orders,
}
import ./rules/samples { pacing, squandered }

with test_tabs

test "a reload in the middle of the goose's turn loses nothing" {
  tab = open_tab("/")
  tab.click("Gray piece, three steps north")
  tab.reload()
  wait(1s)
  expect written_orders(tab).size == 2
    and written_orders(tab)[0] == "Gray piece, three steps north."
}

test "a damaged save starts a fresh game" {
  tab = open_game(["gray 3 north", "gold 1 south"])
  tab.store(
    :local,
    storage_key,
    `{"turns":[{"write":{"piece":"gray","steps":1,"direction":"west"}}]}`,
  )
  tab.reload()
  tab.click("Gray piece, one step north")
  expect written_orders(tab) == ["Gray piece, one step north."]
}

test "the game goes on when it can't be saved" {
  tab = open_tab("/")
  tab.set_storage_full(true)
  tab.click("Gray piece, three steps north")
  wait(1s)
  expect written_orders(tab).size == 2
}

test "a saved change of opponent is heeded only by the game with its seed" {
  (change, bird, answer) = each(
    (`{"yard":"rickyard","seed":0,"bird":"gander"}`, "The Old Gander", "Red piece, one step east."),
    (`{"yard":"rickyard","seed":1,"bird":"gander"}`, "The Goose", "White piece, two steps south."),
  )
  tab = open_blank_tab()
  tab.store(:local, change_key, change)
  load_game(tab, squandered[..6], opponent: :goose)
  expect named_bird(tab) == bird
  give(tab, "Blue", "two steps north")
  wait(1s)
  expect written_orders(tab)[6..] == [answer]
}

fn saved_order(piece: Str, direction: Str) -> Text {
  `{"write":{"piece":"PIECE","steps":1,"direction":"WAY"}}`
    .replace("PIECE", piece)
    .replace("WAY", direction)
}

// Players have such saves already, and a tab on an earlier release has to read the new ones.
test "a game, a try and a change of opponent are saved as just this text" {
  round = [("gray", "north"), ("white", "south"), ("gray", "south"), ("white", "north")].map(
    ((piece, direction)) => saved_order(piece, direction)
  )
  first_turns = List.filled(5, round.join(",")).join(",")
  tab = open_game(pacing(20), opponent: :goose)

  try_turn(tab, 1)
  expect tab.stored(:local, storage_key)?.replace(first_turns, "…")
    == `{"yard":"rickyard","opponent":"goose","seed":0,"turns":[],"follows_skip":false,"retry":{"start":0,"first_turns":[…]}}`

  change_to(tab, "The Gosling")
  expect tab.stored(:local, change_key) == `{"yard":"rickyard","seed":0,"start":0,"bird":"gosling"}`

  give(tab, "Gray", "one step north")
  expect tab.stored(:local, storage_key)?.replace(first_turns, "…")
    == `{"yard":"rickyard","opponent":"gosling","seed":0,"turns":[{"write":{"piece":"gray","steps":1,"direction":"north"}}],"follows_skip":false,"retry":{"start":0,"first_turns":[…],"handover":{"first_opponent":"goose","turns_to_repeat":[]}}}`

  tab.click("Back to the first game")
  expect tab.stored(:local, change_key) == "null"
  expect tab.stored(:local, storage_key)?.replace(first_turns, "…")
    == `{"yard":"rickyard","opponent":"goose","seed":0,"turns":[…],"follows_skip":false}`
}
