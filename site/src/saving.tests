// What the page keeps in the browser's storage, and what it does if that fails.
import test_tabs { open_tab, wait }
import ./pages { open_game, storage_key, written_orders }

with test_tabs

test "a reload in the middle of the goose's turn loses nothing" {
  tab = open_tab("/")
  tab.click("Gray piece, three steps north")
  tab.reload()
  wait(1s)
  expect written_orders(tab).size == 2
    and written_orders(tab)[0] == "Gray piece, three steps north."
}

test "a damaged save starts a fresh game" {
  tab = open_game(["gray 3 north", "gold 1 south"])
  tab.store(
    :local,
    storage_key,
    `{"turns":[{"write":{"piece":"gray","steps":1,"direction":"west"}}]}`,
  )
  tab.reload()
  tab.click("Gray piece, one step north")
  expect written_orders(tab) == ["Gray piece, one step north."]
}

test "the game goes on when it can't be saved" {
  tab = open_tab("/")
  tab.set_storage_full(true)
  tab.click("Gray piece, three steps north")
  wait(1s)
  expect written_orders(tab).size == 2
}
