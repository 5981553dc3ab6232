// The browser's storage, which every tab shares. It holds the diary, and the latest change of
// opponent.
import storage
import ../rules/diary { Diary, OpponentChange }
import ./session

live diary_slot = storage.slot(
  "goose-history",
  Diary {},
  from_text: diary.read,
  on.outside_change: session.catch_up(),
)

// The goose's answer can come at any instant, so it and a change never write to the same slot.
live change_slot = storage.slot<OpponentChange?>("goose-history-change", none)

// The game as far as any tab has taken it, with the latest change of opponent made.
pub live current = @diary_slot.value.heeding(@change_slot.value)

// Takes in any save that this tab hasn't yet heard of.
pub fn read_again() {
  @diary_slot.read_again()
  @change_slot.read_again()
}

// Edits the newest diary, with the newest change of opponent made. If the step is refused, nothing
// is saved, since that might undo another tab's turn.
pub fn edit_diary(step: pure fn(edit Diary) -> Bool) -> Bool {
  @change_slot.read_again()
  change = @change_slot.value
  @diary_slot.change(it => {
    var next = it.heeding(change)
    if not step(edit next) { return false }
    it = next
    true
  })
}

pub fn set_diary(fresh: Diary) { @diary_slot.set(fresh) }
pub fn set_change(change: OpponentChange) { @change_slot.set(change) }
pub fn drop_change() { @change_slot.change(it => it = none) }
