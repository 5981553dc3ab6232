import ./helpers { game_after, order }

fn changes(revision: Revision) -> List<LineChange?> {
  List.filled_by(revision.after.size(), line => revision.change_at(line))
}

fn march() -> History {
  turns = ["blue 2 north", "gold 1 south", "gray 1 north", "gold 3 south", "blue 3 north"]
  game_after(:rickyard, turns).history
}

test "a revision tells which later lines it blots, and which pieces it costs" {
  ambush = Revision(march(), 1, order("gold 1 west"))
  expect ambush.author() == :goose and ambush.struck() == order("gold 1 south")
  expect changes(ambush) == [none, none, none, none, :blotted]
  expect ambush.count(:blotted) == 1 and ambush.count(:returned) == 0
  expect ambush.pieces_lost() == [:blue] and ambush.pieces_saved() == []

  // The goose was behind by 7 squares to 9, and is now ahead by 7 to 5.
  expect ambush.swing() == 4
}

test "a second revision can bring back what the first blotted" {
  ambush = Revision(march(), 1, order("gold 1 west"))
  escape = Revision(ambush.after, 0, order("blue 1 west"))
  expect changes(escape) == [none, none, none, none, none]
  expect escape.pieces_saved() == [:blue]

  rescue = Revision(ambush.after, 1, order("gold 1 south"))
  expect changes(rescue) == [none, none, none, none, :returned]
  expect rescue.swing() == -4 and rescue.pieces_saved() == [:blue] and rescue.pieces_lost() == []
}

test "only later lines are counted, even if the rewritten one had been blotted" {
  ambush = Revision(march(), 1, order("gold 1 west"))
  revision = Revision(ambush.after, 4, order("plum 1 east"))
  expect revision.before.fate(4).is_blotted() and not revision.after.fate(4).is_blotted()
  expect revision.count(:returned) == 0 and revision.change_at(5) is none
  expect revision.author() == :scribe and revision.swing() == 1
}
