// Brings what the scribe has asked for into view. The page moves no further than it has to.

pub const scores_id: HtmlName = "scoreboard"
pub const yard_id: HtmlName = "playfield"
pub const buttons_id: HtmlName = "yard-buttons"
pub const counsel_id: HtmlName = "counsel"

// The yard is last, so that it wins if the window is too short for both.
pub fn show_yard() {
  Window.scroll_into_view(buttons_id)
  Window.scroll_into_view(yard_id)
}

// A draft, or a turn that's being gone over, comes with its scores, if there's room.
pub fn show_scores_and_yard() {
  Window.scroll_into_view(scores_id)
  show_yard()
}

pub fn show_counsel() { Window.scroll_into_view(counsel_id) }
