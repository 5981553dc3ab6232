// Plays whole games on the page, and checks the drawn yard against the words of the drawn record.
// The model here shares no code with the rules.
import test_tabs { BrowserTab, becomes_true, css, open_tab, wait }
import ./pages {
  ambush, before_ambush, blotted_lines, holdings, open_game, pacing, scores, written_orders,
}

with test_tabs

data Model {
  rows: List<List<Text>>,
  places: Map<Text, (Int, Int)> = Map(),
  blotted: List<Text> = [],
}

const homes: List<(Text, Int, Int)> = [
  ("Gray", 0, 5), ("Blue", 2, 5), ("Plum", 4, 5), ("Red", 1, 0), ("Gold", 3, 0), ("White", 5, 0),
]

fn mark(piece: Str) -> Text {
  if piece is "Gray" | "Blue" | "Plum" { "s" } else { "g" }
}

// Obeys a sentence such as "Gray piece, two steps north.", or returns false if it can't.
fn Model.obey(edit self, sentence: Str, obstacles: [(Int, Int)]) -> Bool {
  [piece, _, number, _, way] = sentence.words().list() else panic("not an order: {sentence}")
  (x, y) = @places.get(piece) else return false
  steps = match number {
    "one" => 1
    "two" => 2
    else => 3
  }

  (dx, dy) = match way {
    "north." => (0, -1)
    "south." => (0, 1)
    "east." => (1, 0)
    else => (-1, 0)
  }

  path = List.filled_by(steps, i => (x + dx * (i + 1), y + dy * (i + 1)))
  end = path[steps - 1]
  if not (0 <= end.0 < 6 and 0 <= end.1 < 6) or path.any(spot => obstacles.has(spot)) {
    return false
  }

  if @places.any((other, spot) => path.has(spot) and (spot != end or mark(other) == mark(piece))) {
    return false
  }

  @places.retain((_, spot) => spot != end)
  @places[piece] = end
  for (column, row) in path { @rows[row][column] = mark(piece) }
  true
}

fn replay(sentences: [Text], obstacles: [(Int, Int)]) -> Model {
  var model = Model { rows: List.filled(6, List.filled(6, Text("."))) }
  for (piece, column, row) in homes {
    model.places[piece] = (column, row)
    model.rows[row][column] = mark(piece)
  }

  for line, sentence in sentences {
    if not model.obey(sentence, obstacles) { model.blotted.push("{line + 1}") }
  }

  model
}

fn expect_yard_matches_record(tab: BrowserTab, obstacles: [(Int, Int)]) {
  model = replay(written_orders(tab), obstacles)
  rows = model.rows.map(row => row.join(""))
  expect holdings(tab) == rows and blotted_lines(tab) == model.blotted
  expect tab.texts(css("#yard .piece")).sorted()
    == model.places.keys().map(name => name.lower_ascii()).sorted()
  expect scores(tab)
    == ["s", "g"].map(side => "{model.rows.sum(row => row.count(held => held == side))}")
}

// Takes the owl's revision whenever there is one, so that the record changes as much as it can.
fn take_turn(tab: BrowserTab) {
  if not tab.is_visible("Ask the owl") { return tab.click("Write a hopeless order") }
  tab.click("Ask the owl")
  wait(100ms)
  tab.click(css(".suggestion:last-child"))
  if tab.is_visible("Rewrite history") { tab.click("Rewrite history") } else { tab.press("enter") }
}

// One of these shows once the goose has answered and any replay has finished.
const turn_buttons: List<Str> = ["Ask the owl", "Write a hopeless order", "Play again"]

fn play_out(opponent: Str, yard: Str, obstacles: [(Int, Int)]) {
  tab = open_tab("/")
  for choice in ["New game", opponent, yard, "Begin"] { tab.click(choice) }
  while not tab.is_visible("Play again") {
    take_turn(tab)
    expect becomes_true(30s, () => turn_buttons.any(label => tab.is_visible(label)))
    expect_yard_matches_record(tab, obstacles)
  }

  expect written_orders(tab).size == 20 and tab.count(css(".drops .spent")) >= 3
}

test "the yard is the replay of the record, all through a game with the gosling" {
  set_time_limit(2m)
  play_out("The Gosling", "The Millpond", [(2, 2), (3, 2), (2, 3), (3, 3)])
}

test "the yard is the replay of the record, all through a game with the goose" {
  set_time_limit(2m)
  play_out("The Goose", "The Orchard", [(2, 1), (4, 2), (1, 3), (3, 4)])
}

test "the yard is the replay of the record, all through a game with the gander" {
  set_time_limit(2m)
  play_out("The Old Gander", "The Rickyard", [(1, 2), (4, 3)])
}

test "clicking about at random breaks nothing" {
  set_time_limit(3m)
  open_game(each([], ambush, before_ambush, pacing(10), pacing(18))).run_random_steps(40)
}
