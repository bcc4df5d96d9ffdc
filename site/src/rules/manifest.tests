import ./fixtures { add_set, add_spare, day, empty_yard, weighing }

const header = "serial,model,mass_kg,moment_kgm\n"

fn read(text: Str) -> Board {
  var board = empty_yard()
  add_blades(edit board, text)
  board
}

test "columns are found by name, and empty rows are skipped" {
  board = read("Note; Moment_kgm ;MASS_KG;Model;Serial\nnew;5100; 99 ;O;x-1\n;;;;\n")
  expect board.blades.values().map(blade => (blade.serial, blade.model, blade.balance))
    == [("X-1", "O", weighing(99, moment: 5100))]
}

test "a mistake is reported with its line" {
  expect read("serial,model,mass_kg\n") fails BadLine { line: 1, fault: :no_column("moment_kgm") }
  expect read("{header}A,K,1,1\nB,K,1.5,1") fails BadLine { line: 3, fault: :bad_cell("mass_kg") }
  expect read("{header}A,K,1,0") fails BadLine { line: 2, fault: :bad_cell("moment_kgm") }
  expect read("{header}A,K,1,1\na,K,1,1") fails BadLine {
    line: 3,
    fault: :refused(:name_taken("A")),
  }

  expect read("{header}A,Z,1,1") fails BadLine { line: 2, fault: :refused(:unknown("Z")) }
  expect read("{header}\"A,K,1,1") fails BadLine { line: 2, fault: :not_csv }
  expect read("") fails BadLine { line: 1, .. }
}

test "what's written has every blade, and reads back" {
  var board = empty_yard()
  add_set(edit board, "A", [101], stage: :road)
  board.set_hold("A1", :delayed(day(2)))
  add_spare(edit board, "=007", 102)
  expect write(board).lines()[1..] == [
    "A1,K,101,5000,On the road,A,delayed to 2027-03-03",
    `"'=007","K","102","5000","Storage yard","",""`,
  ]
  expect read(write(board)).blades.keys() == ["A1", "=007"]
}
