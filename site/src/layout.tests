// Where things lie on the page, in windows of several sizes.
import test_tabs { css, open_tab, wait }
import ./pages { go_to_turn, open_game }
import ./rules/samples { ambush, rout, squandered }

with test_tabs

test "the page fits a phone, a tablet and a laptop" {
  tab = open_game(ambush)
  tab.click("Take up the quill")
  for width in [340, 390, 800, 1160] {
    tab.resize(width, 800)
    expect not tab.overflows_horizontally(css("html"))
      and not tab.overflows_horizontally(css("#record"))
  }
}

test "so does a game that's being gone over" {
  tab = open_game(squandered)
  go_to_turn(tab, 23)
  wait(1s)
  for width in [340, 390, 800, 1160] {
    tab.resize(width, 800)
    expect not tab.overflows_horizontally(css("html, .stepper, .stepper button, .slip"))
  }
}

test "each button lies over the square that it stands for" {
  tab = open_tab("/")
  for width in [390, 1280] {
    tab.resize(width, 800)
    plot = tab.bounding_box(css("#yard .plot[transform='translate(50 250)'] rect"))
    button = tab.bounding_box("Gray piece, three steps north")
    expect (plot.x - button.x).abs() < 3.0 and (plot.y - button.y).abs() < 3.0
    expect (plot.width - button.width).abs() < 5.0
  }
}

test "a blot covers no word of the record" {
  tab = open_game(rout + ["gray 1 north", "red 1 south"])
  tab.resize(each(340, 390, 800, 1280, 2400), each(600, 1400))
  wait(1s)
  blot = tab.bounding_box(css("#record .blot"))
  wordings = tab.bounding_boxes(css("#record :is(.line-number, .wording, .note)"))
  expect blot.width > 24.0 and not wordings.any(box => box.overlaps(blot))
}
