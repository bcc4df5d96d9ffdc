import json
import random
import ./board { Turbine }
import ./fixtures { add_spare, blade_header, empty_yard, read_blades, troubled_board, weighing }
import ./pending { OutOfDate }

test "columns are found by name, and empty rows are skipped" {
  board = read_blades("Note; Moment_kgm ;MASS_KG;Model;Serial\nnew;5100; 99 ;O;x-1\n;;;;\n")
  expect board.blades.values().map(blade => (blade.serial, blade.model, blade.balance))
    == [("X-1", "O", weighing(99, moment: 5100))]
}

test "a mistake is reported with its line" {
  expect read_blades("serial,model,mass_kg\n") fails BadLine {
    line: 1,
    fault: :no_column("moment_kgm"),
  }

  expect read_blades("{blade_header}\nA,K,1,1\nB,K,1.5,1") fails BadLine {
    line: 3,
    fault: :bad_figure("mass_kg", 1_000_000),
  }

  expect read_blades("{blade_header}\nA,K,1,0") fails BadLine {
    line: 2,
    fault: :bad_figure("moment_kgm", 100_000_000),
  }

  expect read_blades("{blade_header}\nA,K,1,1\na,K,1,1") fails BadLine {
    line: 3,
    fault: :repeated("A"),
  }

  expect read_blades("{blade_header}\nA,Z,1,1") fails BadLine {
    line: 2,
    fault: :refused(:unknown("Z")),
  }

  expect read_blades("{blade_header}\n\"A,K,1,1") fails BadLine { line: 2, fault: :not_csv }
  for hold in ["cracked", "delayed to May", "damaged and", "damaged and delayed to May"] {
    expect read_blades("hold,{blade_header}\n{hold},A,K,1,1") fails BadLine {
      line: 2,
      fault: :bad_hold,
    }
  }

  expect read_blades("") fails BadLine { line: 1, .. }
}

// Most blades are weighed again. A whole set often shifts by more than the tolerance, so that it
// would be out of balance partway through its rows.
fn weigh_again(board: Board, edit rng: random.Rng) -> List<Blade> {
  shift = [0, 4, 30][rng.below(3)]
  var weighed = List<Blade>()
  for _, blade in board.blades {
    if rng.below(8) == 0 { continue }
    mass = blade.balance.mass + shift + rng.below(2)
    balance = weighing(mass, moment: blade.balance.moment + [0, 0, 0, 60, 110][rng.below(5)])
    weighed.push(
      if blade.is_installed() and rng.below(6) > 0 { blade } else { Blade { ..blade, balance } }
    )
  }

  weighed
}

fn file_of(blades: [Blade]) -> Text {
  rows = blades.map(it => "{it.serial.lower_ascii()},K,{it.balance.mass},{it.balance.moment}")
  "{blade_header}\n{rows.join("\n")}"
}

test "updates give the board and the counts of a plain model, in any order" (seed: Int) {
  board = troubled_board(seed)
  var rng = random.new(seed), weighed = weigh_again(board, edit rng)
  var blades = copy board.blades
  for blade in weighed { blades[blade.serial] = blade }
  turbines = board.turbines.values().map(turbine => {
    set = turbine.serials.filter_map(serial => blades.get(serial)?.balance)
    agrees = set.all(a => set.all(b => a.mass - b.mass <= 10 and a.moment - b.moment <= 100))
    Turbine { ..turbine, is_approved: turbine.is_approved and agrees }
  })

  same = weighed.count(blade => board.blades.get(blade.serial) == blade)
  for _ in 0..3 {
    rng.shuffle(edit weighed)
    bad = weighed.find_where(it => it.is_installed() and board.blades.get(it.serial) != it)
    if bad is some(index) {
      fault = Fault.refused(:installed(weighed[index].serial))
      expect BladeImport(board, file_of(weighed)) fails BadLine { line: index + 2, fault }
    } else {
      imported = BladeImport(board, file_of(weighed))
      expect imported.after.blades.values() == blades.values()
      expect imported.after.turbines.values() == turbines
      expect (imported.added(), imported.updated(), imported.unchanged)
        == (0, weighed.size - same, same)
    }
  }
}

// The ways that each part of one serial can be spelled, which all read alike.
const spellings: List<List<Text>> = [
  ["", " ", "\u{a0}", "\u{200e}", "\u{200b} "],
  ["Å", "å", "A\u{30a}", "a\u{30a}", "\u{212b}"],
  ["-", "\u{2010}", "\u{2011}", "\u{2013}", "\u{2212}", "-\u{ad}"],
  ["7", "\u{ff17}"],
  [" ", "  ", "\u{a0}", "\t", " \u{2060} "],
  ["B", "b", "\u{ff22}", "B\u{200b}"],
]

fn spell(choices: [u8; 6]) -> Name {
  Name(List.filled_by(6, part => spellings[part][choices[part] % spellings[part].size]).join(""))
}

// The first is added as it's spelled, as it could be on a board that was saved or restored.
test "a blade isn't added twice, however its serial is spelled" (first: [u8; 6], second: [u8; 6]) {
  var board = empty_yard()
  board.add_blade(spell(first), "K", weighing(100))
  expect board.add_blade(spell(second), "K", weighing(100)) fails :name_taken(_)
  board = BladeImport(board, "{blade_header}\n{spell(second)},K,1,2").after
  expect board.blades.values().map(it => (it.serial, it.balance))
    == [(spell(first), weighing(1, moment: 2))]
  twice = "{blade_header}\n{spell(first)},K,1,1\n{spell(second)},K,1,1"
  expect BladeImport(board, twice) fails BadLine { line: 3, fault: :repeated(_) }

  // Serials that read differently are different blades.
  for other in ["A-7 B", "Å-7B", "Å7 B", "Å-07 B"] {
    board = BladeImport(board, "{blade_header}\n{other},K,1,1").after
  }

  expect board.blades.size == 5
}

test "a row is refused if an old board has its serial under two spellings" {
  var board = empty_yard()
  for serial in ["S", "T", "U"] { add_spare(edit board, serial, 100) }
  board = json.decode<Board>(json.encode(board).replace(`"T"`, `"s"`))
  expect BladeImport(board, "{blade_header}\nU,K,1,1").updated() == 1
  expect BladeImport(board, "{blade_header}\nU,K,1,1\nS,K,1,1") fails BadLine {
    line: 3,
    fault: :ambiguous("S"),
  }
}

test "the stage, set and hold of a blade that's on the board aren't even read" {
  var board = empty_yard()
  add_spare(edit board, "S", 100)
  after =
    BladeImport(board, "stage,set,hold,{blade_header}\nInstalled,Z,cracked,S,K,100,5001").after
  board.remeasure("S", weighing(100, moment: 5001))
  expect after == board
}

test "an import isn't applied to a board that has changed since it was read" {
  var board = empty_yard()
  imported = BladeImport(board, "{blade_header}\nA,K,1,1")
  add_spare(edit board, "S", 100)
  expect imported.apply(edit board) fails OutOfDate {}
  expect board.blades.keys() == ["S"]
}
