// The lists of blades and of turbines, as a spreadsheet has them.
import csv
import time
import unicode
import ./blades {
  Balance, Blade, Mass, Moment, Name, Stage, largest_mass, largest_moment, standard_serial,
}
import ./board { Board, Refusal, has_new_figures, may_follow }
import ./pending

pub const needed_columns: List<Text> = ["serial", "model", "mass_kg", "moment_kgm"]
pub const blade_columns: List<Text> = needed_columns + ["stage", "set", "hold"]
pub const turbine_columns: List<Text> = ["name", "model", "site", "install_on"]

// How a hold is written.
const damaged = "damaged"
const delayed_to = "delayed to "
const damaged_and_delayed_to = "damaged and delayed to "

pub type Fault =
  | not_csv
  | no_column(name: Text)
  | repeated_heading
  | bad_hold
  | bad_figure(column: Text, largest: Int)
  | bad_name(column: Text)
  | bad_date(column: Text)
  | unknown(column: Text, name: Text)
  | installed(serial: Text)
  | repeated(serial: Text)
  | other_model(serial: Text, own: Text, listed: Text)
  | ambiguous(serial: Text)
  | refused(Refusal)

pub data BadLine { line: Int, fault: Fault }

// What a file of blades would do to a board. It's a pending change, as pending.stet explains.
pub type BladeImport {
  pub readonly before: Board,
  pub readonly after: Board,
  // The new figures of each blade that's updated.
  pub readonly corrections: Map<Name, Balance>,
  pub readonly unchanged: Int,
}
  claim has_new_figures(@before, @after, @corrections)
  // Each correction is a real change, to a blade that isn't installed.
  claim every serial, balance in @corrections {
    @before.blades.get(serial) is some(blade)
      and blade.balance != balance
      and blade.stage != :installed
  }
  claim every serial, blade in @after.blades { @before.blades.has(serial) or blade.stage == :port }

// A row corrects the blade that has its serial, or else adds a spare.
pub fn BladeImport.new(before: Board, text: Str) -> BladeImport {
  claim if succeeds { identical(result.before, before) }

  read_blades(before, text) catch csv.ParseError(error) { fail unreadable(error) }
}

pub fn BladeImport.added(self) -> Int { @after.blades.size - @before.blades.size }
pub fn BladeImport.updated(self) -> Int { @corrections.size }

pub fn BladeImport.apply(self, edit board: Board) {
  claim may_follow(old board, board)
  claim succeeds == (old board == @before)
  claim if succeeds { board == @after } else { identical(board, old board) }

  pending.apply(edit board, @before, @after)
}

fn read_blades(before: Board, text: Str) -> BladeImport {
  claim if succeeds { identical(result.before, before) }

  // It reads to the end of the file, and each row adds a blade, updates one or counts as unchanged.
  claim if succeeds {
    last next_row returned false
      and result.added() + result.updated() + result.unchanged == next_row.calls.size - 1
  }

  known = by_standard_serial(before)
  var after = copy before, corrections = Map<Name, Balance>(), unchanged = 0
  var listed = Set<Text>(), reader = open_rows(text, needed_columns)
  while next_row(edit reader) {
    invariant only_adds_spares(before, after)
    invariant after.blades.size - before.blades.size + corrections.size + unchanged
      == next_row.calls.size
    invariant every serial, _ in corrections { listed.has(standard_serial(serial)) }

    {
      row = blade_in(reader)
      if listed.has(row.serial) { fail Fault.repeated(row.serial) }
      listed.add(row.serial)
      if known.get(row.serial) is some(spellings) {
        [serial] = spellings[..] else fail Fault.ambiguous(row.serial)
        blade = before.blades.get(serial) else panic("a known serial is on the board")
        if needs_correcting(blade, row) {
          corrections[serial] = row.balance
        } else {
          unchanged += 1
        }
      } else {
        add_row(edit after, row, reader)
      }
    } catch fault {
      fail BadLine { line: reader.line, fault }
    }
  }

  // One at a time, a set could lose its approval between two of its rows.
  after.remeasure_all(corrections) catch refusal { panic("each row was checked: {refusal}") }
  BladeImport { before, after, corrections, unchanged }
}

// A board that was saved or restored may spell a serial in another way, or even in two.
fn by_standard_serial(board: Board) -> Map<Text, List<Name>> {
  claim every standard, serials in result {
    every serial in serials { standard_serial(serial) == standard }
  }

  var spellings = Map<Text, List<Name>>()
  for serial, _ in board.blades {
    spellings.get_or_insert(standard_serial(serial), []).push(serial)
  }

  spellings
}

// The cells that every row needs.
data BladeRow { serial: Name, model: Name, balance: Balance }

fn blade_in(reader: csv.Reader) -> BladeRow {
  serial = Name.of(standard_serial(cell(reader, "serial"))) else fail Fault.bad_name("serial")
  model = name_in(reader, "model")
  mass = Mass(figure_in(reader, "mass_kg", largest_mass))
  moment = Moment(figure_in(reader, "moment_kgm", largest_moment))
  BladeRow { serial, model, balance: Balance { mass, moment } }
}

// Whether the row has new figures for its blade. Fails if the row can't be accepted.
fn needs_correcting(blade: Blade, row: BladeRow) -> Bool {
  if row.model != blade.model { fail Fault.other_model(blade.serial, blade.model, row.model) }
  if row.balance == blade.balance { return false }
  if blade.is_installed() { fail Fault.refused(:installed(blade.serial)) }
  true
}

// Adds the row as a spare at the port. The search may offer any sound spare, so a row keeps its
// holds, and one that's listed as installed is refused. Other columns are ignored.
fn add_row(edit board: Board, row: BladeRow, reader: csv.Reader) {
  claim only_adds_spares(old board, board)
  claim if succeeds { board.blades.size == (old board).blades.size + 1 }

  (is_damaged, delayed_until) = read_holds(cell(reader, "hold").lower_ascii())
  {
    board.add_blade(row.serial, row.model, row.balance)
    board.set_damaged(row.serial, is_damaged)
    board.set_delay(row.serial, delayed_until)
  } catch refusal {
    fail Fault.refused(refusal)
  }

  if key_of(cell(reader, "stage")) == key_of(Stage.installed.label) {
    fail Fault.installed(row.serial)
  }
}

// All that was on the board is as it was, and any new blade is at the port.
spec fn only_adds_spares(was: Board, now: Board) -> Bool {
  identical(now.models, was.models)
    and identical(now.sites, was.sites)
    and identical(now.turbines, was.turbines)
    and every serial: Name {
      if was.blades.has(serial) {
        now.blades.get(serial) == was.blades.get(serial)
      } else {
        (now.blades.get(serial)?.stage else :port) == Stage.port
      }
    }
}

// Whether a blade is damaged, and the date that it's delayed to.
fn read_holds(text: Str) -> (Bool, time.Date?) {
  if text.is_empty() { return (false, none) }
  if text == damaged { return (true, none) }
  if text.strip_prefix(delayed_to) is some(date) { return (false, read_delay(date)) }
  (true, read_delay(text.strip_prefix(damaged_and_delayed_to) else fail Fault.bad_hold))
}

fn read_delay(date: Str) -> time.Date { time.Date.parse(date) else fail Fault.bad_hold }

// Adds each row as a turbine with an empty set. Other columns are ignored.
pub fn add_turbines(edit board: Board, text: Str) {
  claim if succeeds { only_adds_turbines(old board, board) } else { identical(board, old board) }

  board = with_turbines(board, text) catch csv.ParseError(error) { fail unreadable(error) }
}

// All that was on the board is as it was, and any new turbine has an empty set.
spec fn only_adds_turbines(was: Board, now: Board) -> Bool {
  identical(now.blades, was.blades)
    and identical(now.models, was.models)
    and identical(now.sites, was.sites)
    and every name: Name {
      if was.turbines.has(name) {
        now.turbines.get(name) == was.turbines.get(name)
      } else if now.turbines.get(name) is some(added) {
        added.serials.is_empty() and not added.is_approved
      }
    }
}

fn with_turbines(before: Board, text: Str) -> Board {
  claim if succeeds { only_adds_turbines(before, result) }

  // It reads to the end of the file, and adds a turbine for each row.
  claim if succeeds {
    last next_row returned false
      and result.turbines.size == before.turbines.size + next_row.calls.size - 1
  }

  var board = copy before, reader = open_rows(text, turbine_columns)
  while next_row(edit reader) {
    add_turbine_row(edit board, reader) catch fault { fail BadLine { line: reader.line, fault } }
  }

  board
}

fn add_turbine_row(edit board: Board, row: csv.Reader) {
  claim only_adds_turbines(old board, board)
  claim if succeeds { board.turbines.size == (old board).turbines.size + 1 }

  (name, model, site) = (name_in(row, "name"), name_in(row, "model"), name_in(row, "site"))
  if not board.models.has(model) { fail Fault.unknown("model", model) }
  if not board.sites.has(site) { fail Fault.unknown("site", site) }
  install_on = time.Date.parse(cell(row, "install_on")) else fail Fault.bad_date("install_on")
  board.add_turbine(name, model, site, install_on) catch refusal { fail Fault.refused(refusal) }
}

fn open_rows(text: Str, columns: [Text]) -> csv.Reader {
  var reader = csv.named_reader(text, csv.guess_separator(text))
  reader.rename_columns(key_of)
  for column in columns {
    if not reader.names.has(column) { fail BadLine { line: 1, fault: :no_column(column) } }
  }

  reader
}

fn unreadable(error: csv.ParseError) -> BadLine {
  fault: Fault = if error.kind == :duplicate_column { :repeated_heading } else { :not_csv }
  BadLine { line: error.line, fault }
}

// The headings of a file that has been imported, but for those that are blank or known.
pub fn ignored_columns(text: Str, known: [Text]) -> List<Text> {
  reader = csv.named_reader(text, csv.guess_separator(text)) catch error {
    panic("the file has been read before: {error}")
  }

  reader.names.map(as_seen)
    .filter(heading => not heading.is_empty() and not known.has(key_of(heading)))
}

// Words that read alike have the same key.
fn key_of(word: Str) -> Text { unicode.name_key(as_seen(word)) }

// Pasted text often has hidden characters, and spaces at its ends, that a spreadsheet doesn't show.
fn as_seen(word: Str) -> Text {
  var seen = ""
  for character in word.chars {
    if character.is_space() or not is_hidden(character) { seen.push_char(character) }
  }

  unicode.trim(seen)
}

fn is_hidden(character: Char) -> Bool {
  unicode.is_default_ignorable(character)
    or unicode.category(character) == :control
    or character == braille_blank
}

const braille_blank: Char = '\u{2800}'

// Goes on to the next row that isn't blank.
fn next_row(edit reader: csv.Reader) -> Bool {
  while reader.next() {
    if not reader.row.all(value => value.is_blank()) { return true }
  }

  false
}

fn name_in(row: csv.Reader, column: Str) -> Name {
  Name.of(cell(row, column)) else fail Fault.bad_name(column)
}

fn cell(row: csv.Reader, column: Str) -> Text {
  unicode.trim(csv.unescape_formula(row.get(column) else ""))
}

fn figure_in(row: csv.Reader, column: Str, largest: Int) -> Int {
  if cell(row, column).to_int() is some(figure) and 1 <= figure <= largest { return figure }
  fail Fault.bad_figure(column, largest)
}

pub fn write(board: Board) -> Text {
  var writer = csv.Writer.for_people(',', [:words, :words])
  writer.write_row(blade_columns)
  for serial, blade in board.blades {
    hold = match blade.hold {
      some(:damaged) => damaged
      some(:delayed(until)) => "{delayed_to}{until}"
      some(:damaged_and_delayed(until)) => "{damaged_and_delayed_to}{until}"
      none => ""
    }

    writer.write_row([
      serial,
      blade.model,
      "{blade.balance.mass}",
      "{blade.balance.moment}",
      blade.stage.label,
      board.set_of(serial) else "",
      hold,
    ])
  }

  // Without this mark, Excel misreads letters that have accents.
  "\u{feff}{writer.take_text()}"
}
