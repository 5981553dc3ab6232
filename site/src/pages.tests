// What the page tests share: opening a game part of the way through, playing on from there, and
// reading the page back.
import json
import test_tabs { BrowserTab, css, open_blank_tab, role }
import ./rules/diary { Diary }
import ./rules/game { Turn }
import ./rules/helpers { turn }
import ./rules/opponent { Opponent }
import ./rules/yard { Yard }

pub const storage_key = "goose-history"
pub const change_key = "goose-history-change"

// This long into its turn, the goose has begun to search and hasn't yet answered. Its `pause` in
// state/goose.stet is 900 ms, and in a test its search takes 20 more.
pub const until_mid_search = 905ms

// A page that's already open takes this for another tab's save.
pub fn save_game(
  tab: BrowserTab,
  turns: [Str],
  opponent: Opponent = :gosling,
  yard: Yard = :rickyard,
) {
  diary = Diary { yard, opponent, turns: turns.map(words => turn(words)) }
  tab.store(:local, storage_key, json.encode(diary))
}

// Saves a game, and then loads the page afresh.
pub fn load_game(
  tab: BrowserTab,
  turns: [Str],
  opponent: Opponent = :gosling,
  yard: Yard = :rickyard,
) -> ignorable BrowserTab {
  save_game(tab, turns, opponent: opponent, yard: yard)
  tab.visit("/")
  tab
}

pub fn open_game(
  turns: [Str],
  opponent: Opponent = :gosling,
  yard: Yard = :rickyard,
) -> BrowserTab {
  load_game(open_blank_tab(), turns, opponent: opponent, yard: yard)
}

// Opens a game in a browser of its own, which hears nothing of any other's saves.
pub fn open_apart(browser: Str, turns: [Str], opponent: Opponent = :gosling) -> BrowserTab {
  load_game(open_blank_tab(browser: browser), turns, opponent: opponent)
}

pub fn open_on_phone(turns: [Str], opponent: Opponent = :gosling) -> BrowserTab {
  tab = open_blank_tab()
  tab.add_touch_screen()
  tab.resize(390, 800)
  load_game(tab, turns, opponent: opponent)
}

// Presses each of some keys in turn, such as "q right enter".
pub fn press_all(tab: BrowserTab, keys: Str) {
  for key in keys.words() { tab.press(key) }
}

pub fn click_all(tab: BrowserTab, labels: [Str]) {
  for label in labels { tab.click(label) }
}

pub fn give(tab: BrowserTab, piece: Str, way: Str) {
  click_all(tab, ["{piece} piece", "{piece} piece, {way}"])
}

pub fn change_to(tab: BrowserTab, bird: Str) { click_all(tab, ["Change opponent", bird, "Change"]) }

// Goes over the game that's finished in this tab, and shows one of its turns.
pub fn go_to_turn(tab: BrowserTab, number: Int) {
  if tab.is_visible("Go over the game") { tab.click("Go over the game") }
  tab.type("Turn on show", "{number}")
}

pub fn try_turn(tab: BrowserTab, number: Int) {
  go_to_turn(tab, number)
  tab.click("Try this turn again")
}

pub fn saved_turns(tab: BrowserTab) -> List<Turn> {
  text = tab.stored(:local, storage_key) else panic("nothing is saved")
  diary.read(text)?.turns else panic("the saved game breaks the rules")
}

pub fn written_orders(tab: BrowserTab) -> List<Text> { tab.texts(css("#record .entry .order")) }

pub fn blotted_lines(tab: BrowserTab) -> List<Text> {
  tab.texts(css("#record .blotted .line-number"))
}

// Reads who holds each square of a drawn yard, as rows of s, g and a dot.
pub fn holdings(tab: BrowserTab, within: Str = "#yard") -> List<Text> {
  List.filled_by(6, row => {
    List.filled_by(6, column => holder_mark(tab, within, column, row)).join("")
  })
}

fn holder_mark(tab: BrowserTab, within: Str, column: Int, row: Int) -> Text {
  plot = "{within} .plot[transform='translate({column * 100 + 50} {row * 100 + 50})']"
  if tab.count(css("{plot}.scribe")) == 1 {
    "s"
  } else if tab.count(css("{plot}.goose")) == 1 {
    "g"
  } else {
    "."
  }
}

// Where a piece is drawn, as its column and row, or none if it isn't.
pub fn place_of(tab: BrowserTab, piece: Str, within: Str = "#yard") -> (Int, Int)? {
  target = css("{within} .piece.{piece}")
  if tab.count(target) == 0 { return none }
  style = try tab.attribute(target, "style")
  [_, x, y] =
    style.replace("px", "").replace(";", "").words().list() else panic("no place in {style}")
  ((try x.to_int()) / 100, (try y.to_int()) / 100)
}

pub fn scores(tab: BrowserTab) -> List<Text> { tab.texts(css(".score strong")) }
pub fn todays_scores(tab: BrowserTab) -> List<Text> { tab.texts(css(".score .today")) }
pub fn status(tab: BrowserTab) -> Text { tab.texts(css(".prompt p")).join("") }
pub fn yard_label(tab: BrowserTab) -> Text { tab.texts(css(".yard-label")).join("") }
pub fn hopeless_order(tab: BrowserTab) -> Text? { tab.texts(css(".hopeless output")).first() }
pub fn quill(tab: BrowserTab) -> Text { tab.texts(css(".inkstand p")).join("") }
pub fn ink(tab: BrowserTab) -> Text { tab.name_of(css(".drops")) }
pub fn position(tab: BrowserTab) -> Text { tab.texts(css(".stepper b")).join("") }
pub fn remark(tab: BrowserTab) -> Text { tab.texts(css(".heckler blockquote")).join("") }
pub fn nameplate(tab: BrowserTab) -> Text { tab.texts(css(".effort")).join("") }
pub fn named_bird(tab: BrowserTab) -> Text { tab.texts(css(".effort b")).join("") }
pub fn retry_label(tab: BrowserTab) -> Text { tab.texts(css(".retry-label")).join("") }

// Whether all that matches lies between the top and the bottom of a window of this height.
pub fn is_in_view(tab: BrowserTab, selector: Str, height: Int = 800) -> Bool {
  tab.bounding_boxes(css(selector)).all(box => box.y >= 0.0 and box.y + box.height <= F64(height))
}

// All that's shown of a position, whether it's being played or gone over.
pub fn snapshot(tab: BrowserTab) -> List<List<Text>> {
  [
    holdings(tab),
    tab.texts(css("#yard .piece, .scoreboard, #record header, #record .entry, .comparison")),
    tab.texts(role(:tab)),
    blotted_lines(tab),
    [ink(tab)],
  ]
}
