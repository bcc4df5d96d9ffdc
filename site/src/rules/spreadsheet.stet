// How both imports read a CSV file: its headings, its rows and its cells.
import csv
import time
import unicode
import ./blades { Name }
import ./board { Refusal }

// The columns that an import knows, in small letters.
pub data Columns { needed: List<Text>, optional: List<Text> = [] }

pub fn Columns.all(self) -> List<Text> { @needed + @optional }

// Why an import refuses a file.
pub type Fault =
  | not_csv
  | no_column(name: Text)
  | repeated_heading
  | bad_hold
  | bad_figure(column: Text, largest: Int)
  | bad_name(column: Text)
  | bad_date(column: Text)
  | unknown(column: Text, name: Text)
  | installed(serial: Text)
  | repeated(serial: Text)
  | other_model(serial: Text, own: Text, listed: Text)
  | ambiguous(serial: Text)
  | refused(Refusal)

pub data BadLine { line: Int, fault: Fault }

// A file that's being read a row at a time.
pub type Rows {
  reader: csv.Reader,
  // The headings that aren't blank and that the import doesn't know, as they look.
  pub readonly ignored: List<Text>,
}

pub fn Rows.new(text: Str, columns: Columns) -> Rows {
  var reader = csv.named_reader(text, csv.guess_separator(text)) catch error { fail bad_csv(error) }
  known = columns.all()
  ignored = reader.names.map(as_seen)
    .filter(heading => not heading.is_empty() and not known.has(key_of(heading)))
  reader.rename_columns(key_of) catch error { fail bad_csv(error) }
  for column in columns.needed {
    if not reader.names.has(column) { fail BadLine { line: 1, fault: :no_column(column) } }
  }

  Rows { reader, ignored }
}

// Goes on to the next row that isn't blank.
pub fn Rows.next(edit self) -> Bool {
  while (@reader.next() catch error { fail bad_csv(error) }) {
    if not @reader.row.all(value => value.is_blank()) { return true }
  }

  false
}

fn bad_csv(error: csv.ParseError) -> BadLine {
  fault: Fault = if error.kind == :duplicate_column { :repeated_heading } else { :not_csv }
  BadLine { line: error.line, fault }
}

// The line on which the current row starts.
pub fn Rows.line(self) -> Int { @reader.line }

// The current row's cell, which is blank if the file has no such column.
pub fn Rows.cell(self, column: Str) -> Text {
  unicode.trim(csv.unescape_formula(@reader.get(column) else ""))
}

pub fn Rows.name_in(self, column: Str) -> Name {
  Name.of(@cell(column)) else fail Fault.bad_name(column)
}

pub fn Rows.figure_in(self, column: Str, largest: Int) -> Int {
  if @cell(column).to_int() is some(figure) and 1 <= figure <= largest { return figure }
  fail Fault.bad_figure(column, largest)
}

pub fn Rows.date_in(self, column: Str) -> time.Date {
  time.Date.parse(@cell(column)) else fail Fault.bad_date(column)
}

// Words that read alike have the same key.
pub fn key_of(word: Str) -> Text { unicode.name_key(as_seen(word)) }

// Pasted text often has hidden characters, and spaces at its ends, that a spreadsheet doesn't show.
fn as_seen(word: Str) -> Text {
  var seen = ""
  for character in word.chars {
    if character.is_space() or not is_hidden(character) { seen.push_char(character) }
  }

  unicode.trim(seen)
}

// This drops more than `standard_serial` does, on purpose. A heading is never saved, so it's safe
// to be generous, and one that's missed could lose a hold.
fn is_hidden(character: Char) -> Bool {
  unicode.is_default_ignorable(character)
    or unicode.category(character) == :control
    or character == braille_blank
}

const braille_blank: Char = '\u{2800}'
