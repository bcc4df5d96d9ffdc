// The lists of blades and of turbines, as a spreadsheet has them.
import csv
import time
import unicode
import ./blades { Balance, Mass, Moment, Name, Stage, standard_serial }
import ./board { Board, Refusal }

pub const needed_columns: List<Text> = ["serial", "model", "mass_kg", "moment_kgm"]
pub const turbine_columns: List<Text> = ["name", "model", "site", "install_on"]

// How a hold is written.
const damaged = "damaged"
const delayed_to = "delayed to "
const damaged_and_delayed_to = "damaged and delayed to "

pub type Fault =
  | not_csv
  | no_column(name: Text)
  | bad_cell(column: Text)
  | bad_name(column: Text)
  | bad_date(column: Text)
  | unknown(column: Text, name: Text)
  | installed(serial: Text)
  | refused(Refusal)

pub data BadLine { line: Int, fault: Fault }

// Adds each row as a spare at the port. The search may offer any sound spare, so a row keeps its
// holds, and one that's listed as installed is refused. Other columns are ignored.
pub fn add_blades(edit board: Board, text: Str) {
  claim only_adds_spares(old board, board)

  add_rows(edit board, text) catch csv.ParseError(error) {
    fail BadLine { line: error.line, fault: :not_csv }
  }
}

// Every blade and set is as it was, and any new blade is at the port.
spec fn only_adds_spares(was: Board, now: Board) -> Bool {
  identical(now.turbines, was.turbines) and every serial: Name {
    if was.blades.has(serial) {
      now.blades.get(serial) == was.blades.get(serial)
    } else {
      (now.blades.get(serial)?.stage else :port) == Stage.port
    }
  }
}

fn add_rows(edit board: Board, text: Str) {
  var reader = open_rows(text, needed_columns)
  while next_row(edit reader) {
    add_row(edit board, reader) catch fault { fail BadLine { line: reader.line, fault } }
  }
}

fn add_row(edit board: Board, row: csv.Reader) {
  claim only_adds_spares(old board, board)

  serial = Name.of(standard_serial(cell(row, "serial"))) else fail Fault.bad_cell("serial")
  model = Name.of(cell(row, "model")) else fail Fault.bad_cell("model")
  mass = Mass.of(number(row, "mass_kg")) else fail Fault.bad_cell("mass_kg")
  moment = Moment.of(number(row, "moment_kgm")) else fail Fault.bad_cell("moment_kgm")
  (is_damaged, delayed_until) = read_holds(cell(row, "hold").lower_ascii())
  {
    board.add_blade(serial, model, Balance { mass, moment })
    board.set_damaged(serial, is_damaged)
    board.set_delay(serial, delayed_until)
  } catch refusal {
    fail Fault.refused(refusal)
  }

  if cell(row, "stage").equals_no_case_ascii(Stage.installed.label) { fail Fault.installed(serial) }
}

// Whether a blade is damaged, and the date that it's delayed to.
fn read_holds(text: Str) -> (Bool, time.Date?) {
  if text.is_empty() { return (false, none) }
  if text == damaged { return (true, none) }
  if text.strip_prefix(delayed_to) is some(date) { return (false, read_delay(date)) }
  (true, read_delay(text.strip_prefix(damaged_and_delayed_to) else fail Fault.bad_cell("hold")))
}

fn read_delay(date: Str) -> time.Date { time.Date.parse(date) else fail Fault.bad_cell("hold") }

// Adds each row as a turbine with an empty set. Other columns are ignored.
pub fn add_turbines(edit board: Board, text: Str) {
  claim if succeeds { only_adds_turbines(old board, board) } else { identical(board, old board) }

  board = with_turbines(board, text) catch csv.ParseError(error) {
    fail BadLine { line: error.line, fault: :not_csv }
  }
}

// All that was on the board is as it was, and any new turbine has an empty set.
spec fn only_adds_turbines(was: Board, now: Board) -> Bool {
  identical(now.blades, was.blades)
    and identical(now.models, was.models)
    and identical(now.sites, was.sites)
    and every name: Name {
      if was.turbines.has(name) {
        now.turbines.get(name) == was.turbines.get(name)
      } else if now.turbines.get(name) is some(added) {
        added.serials.is_empty() and not added.is_approved
      }
    }
}

fn with_turbines(before: Board, text: Str) -> Board {
  claim if succeeds { only_adds_turbines(before, result) }

  // It reads to the end of the file, and adds a turbine for each row.
  claim if succeeds {
    last next_row returned false
      and result.turbines.size == before.turbines.size + next_row.calls.size - 1
  }

  var board = copy before, reader = open_rows(text, turbine_columns)
  while next_row(edit reader) {
    add_turbine_row(edit board, reader) catch fault { fail BadLine { line: reader.line, fault } }
  }

  board
}

fn add_turbine_row(edit board: Board, row: csv.Reader) {
  claim only_adds_turbines(old board, board)
  claim if succeeds { board.turbines.size == (old board).turbines.size + 1 }

  (name, model, site) = (name_in(row, "name"), name_in(row, "model"), name_in(row, "site"))
  if not board.models.has(model) { fail Fault.unknown("model", model) }
  if not board.sites.has(site) { fail Fault.unknown("site", site) }
  install_on = time.Date.parse(cell(row, "install_on")) else fail Fault.bad_date("install_on")
  board.add_turbine(name, model, site, install_on) catch refusal { fail Fault.refused(refusal) }
}

fn open_rows(text: Str, columns: [Text]) -> csv.Reader {
  var reader = csv.named_reader(text, csv.guess_separator(text))
  reader.rename_columns(name => name.trim().lower_ascii())
  for column in columns {
    if not reader.names.has(column) { fail BadLine { line: 1, fault: :no_column(column) } }
  }

  reader
}

// Goes on to the next row that isn't blank.
fn next_row(edit reader: csv.Reader) -> Bool {
  while reader.next() {
    if not reader.row.all(value => value.is_blank()) { return true }
  }

  false
}

fn name_in(row: csv.Reader, column: Str) -> Name {
  Name.of(cell(row, column)) else fail Fault.bad_name(column)
}

fn cell(row: csv.Reader, column: Str) -> Text {
  unicode.trim(csv.unescape_formula(row.get(column) else ""))
}

fn number(row: csv.Reader, column: Str) -> Int {
  cell(row, column).to_int() else fail Fault.bad_cell(column)
}

pub fn write(board: Board) -> Text {
  var writer = csv.Writer.for_people(',', [:words, :words])
  writer.write_row(needed_columns + ["stage", "set", "hold"])
  for serial, blade in board.blades {
    hold = match blade.hold {
      some(:damaged) => damaged
      some(:delayed(until)) => "{delayed_to}{until}"
      some(:damaged_and_delayed(until)) => "{damaged_and_delayed_to}{until}"
      none => ""
    }

    writer.write_row([
      serial,
      blade.model,
      "{blade.balance.mass}",
      "{blade.balance.moment}",
      blade.stage.label,
      board.set_of(serial) else "",
      hold,
    ])
  }

  // Without this mark, Excel misreads letters that have accents.
  "\u{feff}{writer.take_text()}"
}
