import ./fixtures { add_set, add_spare, day, empty_yard, serials_of }
import ./pending { OutOfDate }

// A needs one blade and B needs two. C is complete. S3 is damaged, and S4 matches nothing.
fn two_short_sets() -> Board {
  var board = empty_yard()
  add_set(edit board, "A", [100, 100])
  add_set(edit board, "B", [100])
  add_set(edit board, "C", [100, 100, 100])
  for index, mass in [100, 100, 100, 150] { add_spare(edit board, "S{index + 1}", mass) }
  board.set_delay("S1", day(3))
  board.set_damaged("S3", true)
  board
}

fn giving(pairs: [(Name, Name)]) -> Match {
  Match(two_short_sets(), pairs.map(((serial, turbine)) => Gift { serial, turbine }))
}

test "a match gives its spares to their sets, and approves those" {
  var board = two_short_sets()
  giving([("S1", "B"), ("S2", "B")]).apply(edit board)
  expect serials_of(board, "B") == "B1 S1 S2" and board.blades == two_short_sets().blades
  expect ["A", "B", "C"].map(name => board.is_approved(name)) == [false, true, true]
}

test "only undamaged spares are given, each once" {
  expect giving([("S3", "A")]) fails NotASoundSpare { serial: "S3" }
  expect giving([("C1", "A")]) fails NotASoundSpare { serial: "C1" }
  expect giving([("S1", "A"), ("S1", "B"), ("S2", "B")]) fails NotASoundSpare { serial: "S1" }
}

test "a set that gets a blade has to end complete" {
  expect giving([("S1", "B")]) fails Refusal.not_balanced("B")
  expect giving([("S4", "A")]) fails Refusal.not_balanced("A")
  expect giving([("S1", "C")]) fails Refusal.set_full("C")
}

test "a match isn't applied to a board that has changed" {
  var board = two_short_sets()
  board.set_delay("S2", day(9))
  expect giving([("S2", "A")]).apply(edit board) fails OutOfDate {}
}
