// Plays whole games on the page, and checks the drawn yard against the words of the drawn record.
// The model here shares no code with the rules.
import test_tabs { BrowserTab, css, open_tab, wait }
import ./pages {
  blotted_lines, click_all, holdings, open_game, scores, status, written_orders, yard_label,
}
import ./rules/samples { ambush, before_ambush, pacing }

with test_tabs

data Model {
  rows: List<List<Text>>,
  places: Map<Text, (Int, Int)> = Map(),
  blotted: List<Text> = [],
}

const homes: List<(Text, Int, Int)> = [
  ("Gray", 0, 5), ("Blue", 2, 5), ("Plum", 4, 5), ("Red", 1, 0), ("Gold", 3, 0), ("White", 5, 0),
]

fn mark(piece: Str) -> Text {
  if piece is "Gray" | "Blue" | "Plum" { "s" } else { "g" }
}

// Obeys a sentence such as "Gray piece, two steps north.", or returns false if it can't.
fn Model.obey(edit self, sentence: Str, obstacles: [(Int, Int)]) -> Bool {
  [piece, _, number, _, way] = sentence.words().list() else panic("not an order: {sentence}")
  (x, y) = @places.get(piece) else return false
  steps = match number {
    "one" => 1
    "two" => 2
    else => 3
  }

  (dx, dy) = match way {
    "north." => (0, -1)
    "south." => (0, 1)
    "east." => (1, 0)
    else => (-1, 0)
  }

  path = List.filled_by(steps, i => (x + dx * (i + 1), y + dy * (i + 1)))
  end = path[steps - 1]
  if not (0 <= end.0 < 6 and 0 <= end.1 < 6) or path.any(spot => obstacles.has(spot)) {
    return false
  }

  if @places.any((other, spot) => path.has(spot) and (spot != end or mark(other) == mark(piece))) {
    return false
  }

  @places.retain((_, spot) => spot != end)
  @places[piece] = end
  for (column, row) in path { @rows[row][column] = mark(piece) }
  true
}

fn replay(sentences: [Text], obstacles: [(Int, Int)]) -> Model {
  var model = Model { rows: List.filled(6, List.filled(6, Text("."))) }
  for (piece, column, row) in homes {
    model.places[piece] = (column, row)
    model.rows[row][column] = mark(piece)
  }

  for line, sentence in sentences {
    if not model.obey(sentence, obstacles) { model.blotted.push("{line + 1}") }
  }

  model
}

fn Model.score(self, side: Str) -> Int { @rows.sum(row => row.count(held => held == side)) }

// How many lines of the record the yard says that it's showing.
fn lines_shown(tab: BrowserTab) -> Int {
  label = yard_label(tab)
  if label.is_empty() { return written_orders(tab).size }
  (words, some(digits)) = label.cut_last(' ') else panic("no line in {label}")
  line = digits.to_int() else panic("no line in {label}")
  match words {
    "The yard before line" | "Back to line" => line - 1
    "Replaying line" => line
    else => panic("not a label of the yard: {label}")
  }
}

fn expect_yard_matches_record(tab: BrowserTab, obstacles: [(Int, Int)]) {
  count = lines_shown(tab)
  model = replay(written_orders(tab)[..count], obstacles)
  expect holdings(tab) == model.rows.map(row => row.join(""))
  expect tab.texts(css("#record .blotted:nth-child(-n + {count}) .line-number")) == model.blotted
  expect tab.texts(css("#yard .piece")).sorted()
    == model.places.keys().map(name => name.lower_ascii()).sorted()

  (yours, theirs) = (model.score("s"), model.score("g"))
  expect scores(tab) == ["{yours}", "{theirs}"]
  expect tab.name_of(css("#yard .farmyard")) == "The yard: you {yours}, goose {theirs}"
}

// Checks the figures that the scribe is given for a draft, against the record that it would
// replace.
fn expect_true_preview(tab: BrowserTab, record_before: [Text], obstacles: [(Int, Int)]) {
  (was, now) = (replay(record_before, obstacles), replay(written_orders(tab), obstacles))
  expect blotted_lines(tab) == now.blotted
  expect status(tab).contains("You’d hold {now.score("s")} to the goose’s {now.score("g")},")

  swing = now.score("s") - now.score("g") - (was.score("s") - was.score("g"))
  label = tab.texts(css(".target[aria-pressed=true]")).join("")
  expect label.replace("−", "-").to_int() == swing
}

// Takes the owl's revision whenever there is one, so that the record changes as much as it can.
fn take_turn(tab: BrowserTab, obstacles: [(Int, Int)]) {
  record_before = written_orders(tab)
  tab.click("Ask the owl")
  wait(100ms)
  tab.click(css(".suggestion:last-child"))
  if not tab.is_visible("Rewrite history") { return tab.press("enter") }
  expect_yard_matches_record(tab, obstacles)
  expect_true_preview(tab, record_before, obstacles)
  tab.click("Rewrite history")
}

// One of these shows once the goose has answered and any replay has finished.
const turn_buttons: List<Str> = ["Ask the owl", "Play again"]

// Checks the yard at each line of any replay, and when it's the scribe's turn again.
fn watch_round(tab: BrowserTab, obstacles: [(Int, Int)]) {
  var last_label = ""
  for _ in 0..60 {
    is_over = turn_buttons.any(label => tab.is_visible(label))
    if is_over or yard_label(tab) != last_label { expect_yard_matches_record(tab, obstacles) }
    if is_over { return }
    last_label = yard_label(tab)
    wait(500ms)
  }

  panic("the round took over 30 seconds")
}

fn play_out(opponent: Str, yard: Str, obstacles: [(Int, Int)]) {
  tab = open_tab("/")
  click_all(tab, ["New game", opponent, yard, "Begin"])
  while not tab.is_visible("Play again") {
    take_turn(tab, obstacles)
    watch_round(tab, obstacles)
    expect yard_label(tab) == ""
  }

  expect written_orders(tab).size == 20 and tab.count(css(".drops .spent")) >= 3
}

test "the yard is the replay of the record, all through a game with the gosling" {
  set_time_limit(3m)
  play_out("The Gosling", "The Millpond", [(2, 2), (3, 2), (2, 3), (3, 3)])
}

test "the yard is the replay of the record, all through a game with the goose" {
  set_time_limit(3m)
  play_out("The Goose", "The Orchard", [(2, 1), (4, 2), (1, 3), (3, 4)])
}

test "the yard is the replay of the record, all through a game with the gander" {
  set_time_limit(3m)
  play_out("The Old Gander", "The Rickyard", [(1, 2), (4, 3)])
}

test "clicking about at random breaks nothing" {
  set_time_limit(3m)
  open_game(each([], ambush, before_ambush, pacing(10), pacing(18))).run_random_steps(40)
}
