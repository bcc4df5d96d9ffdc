// What the two imports have in common. Each one's own tests are beside the view that has its
// button, in views/register.tests for blades and views/project.tests for turbines.
import random
import test_tabs { open_tab }
import ./reading { import_file, notice }
import ./rules/fixtures { blade_header, turbine_header }

with test_tabs

// Further columns, each as it's written, as it would be named and with a cell that suits it.
const other_columns: List<(Text, Text, Text)> = [
  ("hold", "hold", "damaged"),
  ("Stage", "Stage", "Port"),
  ("set\u{a0}", "set", "GM-03"),
  ("holds", "holds", "damaged"),
  ("on hold", "on hold", "damaged"),
  ("\u{200b} Кран\u{a0}", "Кран", "A"),
  (`"Notes, if any"`, "Notes, if any", ""),
  ("", "", "x"),
  ("\u{a0}\u{200b}", "", "x"),
]

test "either import names just the columns that have a heading and that it doesn't know" {
  set_time_limit(120s)
  var rng = random.new(each(0..12)), columns = other_columns.filter(_ => rng.below(3) > 0)
  rng.shuffle(edit columns)
  (screen, needed, cells, known) = each(
    ("Blades", blade_header, "K-130,Kestrel 81,21410,514800", ["", "hold", "Stage", "set"][..]),
    ("Board", turbine_header, "GM-04,Kestrel 81,Gull Moor,2027-04-02", [""][..]),
  )

  tab = open_tab("/")
  tab.click(screen)
  headings = columns.map(column => "{column.0},").join("") + needed
  import_file(tab, "a.csv", "{headings}\n{columns.map(column => "{column.2},").join("")}{cells}")
  expect notice(tab).starts_with("Imported")
  var quoted = List<Text>()
  for index, piece in notice(tab).split('"').list() {
    if index % 2 == 1 { quoted.push(piece) }
  }

  expect quoted == columns.map(column => column.1).filter(name => not known.has(name))
}
