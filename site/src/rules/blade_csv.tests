import json
import ./blade_import { BladeImport }
import ./fixtures { add_set, add_spare, day, empty_yard, read_blades, troubled_board }
import ./spreadsheet { BadLine }

test "what's written has every blade, and reads back" {
  var board = empty_yard()
  add_set(edit board, "A", [101], stage: :road)
  board.set_delay("A1", day(2))
  add_spare(edit board, "=007", 102)
  expect write(board).lines()[1..] == [
    "A1,K,101,5000,On the road,A,delayed to 2027-03-03",
    `"'=007","K","102","5000","Storage yard","",""`,
  ]
  expect read_blades(write(board)).blades.keys() == ["A1", "=007"]
}

test "an export reads back with every measurement and hold, unless it has an installed blade" (
  seed: Int,
) {
  board = troubled_board(seed)
  if board.blades.any((_, blade) => blade.stage == :installed) {
    expect read_blades(write(board)) fails BadLine { fault: :installed(_), .. }
  } else {
    expect read_blades(write(board)).blades
        .values()
        .map(it => (it.serial, it.model, it.balance, it.hold))
      == board.blades.values().map(it => (it.serial, it.model, it.balance, it.hold))
  }
}

test "an export changes nothing on the board that it came from" (seed: Int) {
  board = troubled_board(seed)
  imported = BladeImport(board, write(board))
  expect json.encode(imported.after) == json.encode(board)
  expect (imported.added(), imported.updated(), imported.unchanged) == (0, 0, board.blades.size)
}
