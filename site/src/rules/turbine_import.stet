// The import of turbines. Unlike the import of blades, it isn't a pending change. It adds its rows
// to the newest saved board, so it's never out of date.
import ./blades { Name }
import ./board { Board }
import ./spreadsheet { BadLine, Columns, Fault, Rows }

pub const columns = Columns { needed: ["name", "model", "site", "install_on"] }

// Adds each row as a turbine with an empty set. Returns the headings of the columns that it
// ignored.
pub fn add_turbines(edit board: Board, text: Str) -> List<Text> {
  claim if succeeds { only_adds_turbines(old board, board) } else { identical(board, old board) }

  var rows = Rows(text, columns)
  board = with_turbines(board, edit rows)
  rows.ignored
}

// All that was on the board is as it was, and any new turbine has an empty set.
spec fn only_adds_turbines(was: Board, now: Board) -> Bool {
  identical(now.blades, was.blades)
    and identical(now.models, was.models)
    and identical(now.sites, was.sites)
    and every name: Name {
      if was.turbines.has(name) {
        now.turbines.get(name) == was.turbines.get(name)
      } else if now.turbines.get(name) is some(added) {
        added.serials.is_empty() and not added.is_approved
      }
    }
}

fn with_turbines(before: Board, edit rows: Rows) -> Board {
  claim if succeeds { only_adds_turbines(before, result) }

  // It reads to the end of the file, and adds a turbine for each row.
  claim if succeeds {
    last Rows.next returned false
      and result.turbines.size == before.turbines.size + Rows.next.calls.size - 1
  }

  var board = copy before
  while rows.next() {
    add_turbine_row(edit board, rows) catch fault { fail BadLine { line: rows.line(), fault } }
  }

  board
}

fn add_turbine_row(edit board: Board, rows: Rows) {
  claim only_adds_turbines(old board, board)
  claim if succeeds { board.turbines.size == (old board).turbines.size + 1 }

  (name, model, site) = (rows.name_in("name"), rows.name_in("model"), rows.name_in("site"))
  if not board.models.has(model) { fail Fault.unknown("model", model) }
  if not board.sites.has(site) { fail Fault.unknown("site", site) }
  install_on = rows.date_in("install_on")
  board.add_turbine(name, model, site, install_on) catch refusal { fail Fault.refused(refusal) }
}
