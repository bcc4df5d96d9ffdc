// What a file of blades looks like. The export writes one, and blade_import.stet reads one.
import csv
import time
import ./blades { Hold }
import ./board { Board }
import ./spreadsheet { Columns, Fault }

pub const columns = Columns {
  needed: ["serial", "model", "mass_kg", "moment_kgm"],
  optional: ["stage", "set", "hold"],
}

// The export.
pub fn write(board: Board) -> Text {
  var writer = csv.Writer.for_people(',', [:words, :words])
  writer.write_row(columns.all())
  for serial, blade in board.blades {
    writer.write_row([
      serial,
      blade.model,
      "{blade.balance.mass}",
      "{blade.balance.moment}",
      blade.stage.label,
      board.set_of(serial) else "",
      write_holds(blade.hold),
    ])
  }

  // Without this mark, Excel misreads letters that have accents.
  "\u{feff}{writer.take_text()}"
}

const damaged = "damaged"
const delayed_to = "delayed to "
const damaged_and_delayed_to = "damaged and delayed to "

fn write_holds(hold: Hold?) -> Text {
  match hold {
    some(:damaged) => damaged
    some(:delayed(until)) => "{delayed_to}{until}"
    some(:damaged_and_delayed(until)) => "{damaged_and_delayed_to}{until}"
    none => ""
  }
}

// Whether a blade is damaged, and the date that it's delayed to.
pub fn read_holds(text: Str) -> (Bool, time.Date?) {
  if text.is_empty() { return (false, none) }
  if text == damaged { return (true, none) }
  if text.strip_prefix(delayed_to) is some(date) { return (false, read_delay(date)) }
  (true, read_delay(text.strip_prefix(damaged_and_delayed_to) else fail Fault.bad_hold))
}

fn read_delay(date: Str) -> time.Date { time.Date.parse(date) else fail Fault.bad_hold }
