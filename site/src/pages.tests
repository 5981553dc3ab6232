// What the page tests share: opening a game part of the way through, and reading the page back.
import json
import test_tabs { BrowserTab, css, open_blank_tab, role }
import ./rules/diary { Diary }
import ./rules/game { Turn }
import ./rules/helpers { turn }
import ./rules/opponent { Opponent }
import ./rules/yard { Yard }

pub const storage_key = "goose-history"
pub const change_key = "goose-history-change"

// A page that's already open takes this for another tab's save.
pub fn save_game(
  tab: BrowserTab,
  turns: [Str],
  opponent: Opponent = :gosling,
  yard: Yard = :rickyard,
) {
  diary = Diary { yard, opponent, turns: turns.map(words => turn(words)) }
  tab.store(:local, storage_key, json.encode(diary))
}

pub fn open_game(
  turns: [Str],
  opponent: Opponent = :gosling,
  yard: Yard = :rickyard,
) -> BrowserTab {
  tab = open_blank_tab()
  save_game(tab, turns, opponent: opponent, yard: yard)
  tab.visit("/")
  tab
}

pub fn open_on_phone(turns: [Str], opponent: Opponent = :gosling) -> BrowserTab {
  tab = open_blank_tab()
  tab.add_touch_screen()
  tab.resize(390, 800)
  save_game(tab, turns, opponent: opponent)
  tab.visit("/")
  tab
}

pub fn saved_turns(tab: BrowserTab) -> List<Turn> {
  text = tab.stored(:local, storage_key) else panic("nothing is saved")
  diary.read(text)?.turns else panic("the saved game breaks the rules")
}

pub fn written_orders(tab: BrowserTab) -> List<Text> { tab.texts(css("#record .entry .order")) }

pub fn blotted_lines(tab: BrowserTab) -> List<Text> {
  tab.texts(css("#record .blotted .line-number"))
}

// Reads who holds each square of a drawn yard, as rows of s, g and a dot.
pub fn holdings(tab: BrowserTab, within: Str = "#yard") -> List<Text> {
  List.filled_by(6, row => {
    List.filled_by(6, column => holder_mark(tab, within, column, row)).join("")
  })
}

fn holder_mark(tab: BrowserTab, within: Str, column: Int, row: Int) -> Text {
  plot = "{within} .plot[transform='translate({column * 100 + 50} {row * 100 + 50})']"
  if tab.count(css("{plot}.scribe")) == 1 {
    "s"
  } else if tab.count(css("{plot}.goose")) == 1 {
    "g"
  } else {
    "."
  }
}

// Where a piece is drawn, as its column and row, or none if it isn't.
pub fn place_of(tab: BrowserTab, piece: Str, within: Str = "#yard") -> (Int, Int)? {
  target = css("{within} .piece.{piece}")
  if tab.count(target) == 0 { return none }
  style = try tab.attribute(target, "style")
  [_, x, y] =
    style.replace("px", "").replace(";", "").words().list() else panic("no place in {style}")
  ((try x.to_int()) / 100, (try y.to_int()) / 100)
}

pub fn scores(tab: BrowserTab) -> List<Text> { tab.texts(css(".score strong")) }
pub fn todays_scores(tab: BrowserTab) -> List<Text> { tab.texts(css(".score .today")) }
pub fn status(tab: BrowserTab) -> Text { tab.texts(css(".prompt p")).join("") }
pub fn date(tab: BrowserTab) -> Text { tab.texts(css(".date")).join("") }
pub fn hopeless_order(tab: BrowserTab) -> Text? { tab.texts(css(".hopeless output")).first() }
pub fn quill(tab: BrowserTab) -> Text { tab.texts(css(".inkstand p")).join("") }
pub fn ink(tab: BrowserTab) -> Text { tab.name_of(css(".drops")) }
pub fn position(tab: BrowserTab) -> Text { tab.texts(css(".stepper b")).join("") }

// Goes over the game that's finished in this tab, and shows one of its turns.
pub fn go_to_turn(tab: BrowserTab, number: Int) {
  if tab.is_visible("Go over the game") { tab.click("Go over the game") }
  tab.type("Turn on show", "{number}")
}

// All that's shown of a position, whether it's being played or gone over.
pub fn standing(tab: BrowserTab) -> List<List<Text>> {
  [
    holdings(tab),
    tab.texts(css("#yard .piece, .scoreboard, #record header, #record .entry, .comparison")),
    tab.texts(role(:tab)),
    blotted_lines(tab),
    [ink(tab)],
  ]
}

pub fn give(tab: BrowserTab, piece: Str, way: Str) {
  tab.click("{piece} piece")
  tab.click("{piece} piece, {way}")
}

pub fn nameplate(tab: BrowserTab) -> Text { tab.texts(css(".effort")).join("") }

pub fn change_to(tab: BrowserTab, bird: Str) {
  for label in ["Change opponent", bird, "Change"] { tab.click(label) }
}
