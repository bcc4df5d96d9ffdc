// The import of blades. A row corrects the blade that has its serial, or else adds a spare.
import ./blade_csv
import ./blades {
  Balance, Blade, Mass, Moment, Name, Stage, largest_mass, largest_moment, standard_serial,
}
import ./board { Board, has_new_figures, may_follow }
import ./pending
import ./spreadsheet { BadLine, Fault, Rows, key_of }

// What a file of blades would do to a board. It's a pending change, as pending.stet explains.
pub type BladeImport {
  pub readonly before: Board,
  pub readonly after: Board,
  // The new figures of each blade that's updated.
  pub readonly corrections: Map<Name, Balance>,
  pub readonly unchanged: Int,
  // The headings of the columns that it doesn't know.
  pub readonly ignored: List<Text>,
}
  claim has_new_figures(@before, @after, @corrections)
  // Each correction is a real change, to a blade that isn't installed.
  claim every serial, balance in @corrections {
    @before.blades.get(serial) is some(blade)
      and blade.balance != balance
      and blade.stage != :installed
  }
  claim every serial, blade in @after.blades { @before.blades.has(serial) or blade.stage == :port }

pub fn BladeImport.new(before: Board, text: Str) -> BladeImport {
  claim if succeeds { identical(result.before, before) }

  // It reads to the end of the file, and each row adds a blade, updates one or counts as unchanged.
  claim if succeeds {
    last Rows.next returned false
      and result.added() + result.updated() + result.unchanged == Rows.next.calls.size - 1
  }

  known = by_standard_serial(before)
  var after = copy before, corrections = Map<Name, Balance>(), unchanged = 0
  var listed = Set<Text>(), rows = Rows(text, blade_csv.columns)
  while rows.next() {
    invariant only_adds_spares(before, after)
    invariant after.blades.size - before.blades.size + corrections.size + unchanged
      == Rows.next.calls.size
    invariant every serial, _ in corrections { listed.has(standard_serial(serial)) }

    {
      row = blade_in(rows)
      if listed.has(row.serial) { fail Fault.repeated(row.serial) }
      listed.add(row.serial)
      if known.get(row.serial) is some(spellings) {
        [serial] = spellings[..] else fail Fault.ambiguous(row.serial)
        blade = before.blades.get(serial) else panic("a known serial is on the board")
        if needs_correcting(blade, row) {
          corrections[serial] = row.balance
        } else {
          unchanged += 1
        }
      } else {
        add_new_blade(edit after, row, rows)
      }
    } catch fault {
      fail BadLine { line: rows.line(), fault }
    }
  }

  // One at a time, a set could lose its approval between two of its rows.
  after.remeasure_all(corrections) catch refusal { panic("each row was checked: {refusal}") }
  BladeImport { before, after, corrections, unchanged, ignored: rows.ignored }
}

pub fn BladeImport.added(self) -> Int { @after.blades.size - @before.blades.size }
pub fn BladeImport.updated(self) -> Int { @corrections.size }

pub fn BladeImport.apply(self, edit board: Board) {
  claim may_follow(old board, board)
  claim succeeds == (old board == @before)
  claim if succeeds { board == @after } else { identical(board, old board) }

  pending.apply(edit board, @before, @after)
}

// A board that was saved or restored may spell a serial in another way, or even in two.
fn by_standard_serial(board: Board) -> Map<Text, List<Name>> {
  claim every standard, serials in result {
    every serial in serials { standard_serial(serial) == standard }
  }

  var spellings = Map<Text, List<Name>>()
  for serial, _ in board.blades {
    spellings.get_or_insert(standard_serial(serial), []).push(serial)
  }

  spellings
}

// The cells that every row needs.
data BladeRow { serial: Name, model: Name, balance: Balance }

fn blade_in(rows: Rows) -> BladeRow {
  serial = Name.of(standard_serial(rows.cell("serial"))) else fail Fault.bad_name("serial")
  model = rows.name_in("model")
  mass = Mass(rows.figure_in("mass_kg", largest_mass))
  moment = Moment(rows.figure_in("moment_kgm", largest_moment))
  BladeRow { serial, model, balance: Balance { mass, moment } }
}

// Whether the row has new figures for its blade. Fails if the row can't be accepted.
fn needs_correcting(blade: Blade, row: BladeRow) -> Bool {
  if row.model != blade.model { fail Fault.other_model(blade.serial, blade.model, row.model) }
  if row.balance == blade.balance { return false }
  if blade.is_installed() { fail Fault.refused(:installed(blade.serial)) }
  true
}

// Adds the row as a spare at the port. The search may offer any sound spare, so a row keeps its
// holds, and one that's listed as installed is refused.
fn add_new_blade(edit board: Board, row: BladeRow, rows: Rows) {
  claim only_adds_spares(old board, board)
  claim if succeeds { board.blades.size == (old board).blades.size + 1 }

  (is_damaged, delayed_until) = blade_csv.read_holds(rows.cell("hold").lower_ascii())
  {
    board.add_blade(row.serial, row.model, row.balance)
    board.set_damaged(row.serial, is_damaged)
    board.set_delay(row.serial, delayed_until)
  } catch refusal {
    fail Fault.refused(refusal)
  }

  if key_of(rows.cell("stage")) == key_of(Stage.installed.label) {
    fail Fault.installed(row.serial)
  }
}

// All that was on the board is as it was, and any new blade is at the port.
spec fn only_adds_spares(was: Board, now: Board) -> Bool {
  identical(now.models, was.models)
    and identical(now.sites, was.sites)
    and identical(now.turbines, was.turbines)
    and every serial: Name {
      if was.blades.has(serial) {
        now.blades.get(serial) == was.blades.get(serial)
      } else {
        (now.blades.get(serial)?.stage else :port) == Stage.port
      }
    }
}
