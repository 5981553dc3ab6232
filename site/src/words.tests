import ./rules/helpers { game_after, order }

test "each reason for a blot has its own note" {
  fates: List<Fate> = [
    :blotted(:fence),
    :blotted(:obstacle(:pond)),
    :blotted(:obstacle(:haystack)),
    :blotted(:obstacle(:tree)),
    :blotted(:piece(:plum)),
    :walks,
  ]
  expect fates.filter_map(fate_text)
    == ["hits the fence", "hits the pond", "hits the hay", "hits a tree", "plum blocks it"]
}

test "a revision's fallout counts every line that's blotted or restored" {
  game = game_after(:rickyard, [
    "blue 2 north", "gold 1 south", "gray 1 north", "gold 3 south", "blue 3 north",
    "white 1 south", "blue 1 south",
  ])
  ambush = Revision(game.history, 1, order("gold 1 west"))
  expect fallout_text(ambush) == "2 lines blotted, blue captured"
  expect fallout_text(Revision(ambush.after, 1, order("gold 1 south")))
    == "2 lines restored, blue saved"
  expect fallout_text(Revision(game.history, 5, order("white 2 south")))
    == "no later line blotted or restored"
}
