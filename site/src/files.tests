// What the two imports have in common. Each one's own tests are beside the view that has its
// button, in views/register.tests for blades and views/project.tests for turbines.
import random
import test_tabs { open_tab, wait }
import ./reading { change_unheard, import_file, notice, saved_board }
import ./rules/fixtures { blade_header, turbine_header }

with test_tabs

test "either import refuses a file that isn't UTF-8" {
  tab = open_tab("/")
  tab.click(each("Blades", "Board"))
  import_file(tab, "utf-16.csv", [0xff, 0xfe, 0x73, 0x00])
  expect notice(tab) == "That file isn't UTF-8 text." and tab.is_disabled("Undo")
}

test "after a change that the tab didn't hear of, blades are refused and turbines are added to it" {
  tab = open_tab("/")
  tab.click("Blades")
  newer = change_unheard(tab)
  import_file(tab, "blades.csv", "{blade_header}\nK-121,Kestrel 81,21590,518500")
  wait(14s)
  expect notice(tab).starts_with("The board changed in the meantime") and saved_board(tab) == newer

  other = open_tab("/", browser: "other")
  _ = change_unheard(other)
  import_file(other, "turbines.csv", "{turbine_header}\nGM-04,Kestrel 81,Gull Moor,2027-04-02")
  expect notice(other) == "Imported 1 turbine."
  expect saved_board(other).blades == newer.blades and saved_board(other).turbines.has("GM-04")
}

// Further columns, each as it's written, as it would be named and with a cell that suits it.
const other_columns: List<(Text, Text, Text)> = [
  ("hold", "hold", "damaged"),
  ("Stage", "Stage", "Port"),
  ("set\u{a0}", "set", "GM-03"),
  ("holds", "holds", "damaged"),
  ("on hold", "on hold", "damaged"),
  ("\u{200b} Кран\u{a0}", "Кран", "A"),
  (`"Notes, if any"`, "Notes, if any", ""),
  ("", "", "x"),
  ("\u{a0}\u{200b}", "", "x"),
]

test "either import names just the columns that have a heading and that it doesn't know" {
  set_time_limit(120s)
  var rng = random.new(each(0..12)), columns = other_columns.filter(_ => rng.below(3) > 0)
  rng.shuffle(edit columns)
  (screen, needed, cells, known) = each(
    ("Blades", blade_header, "K-130,Kestrel 81,21410,514800", ["", "hold", "Stage", "set"][..]),
    ("Board", turbine_header, "GM-04,Kestrel 81,Gull Moor,2027-04-02", [""][..]),
  )

  tab = open_tab("/")
  tab.click(screen)
  headings = columns.map(column => "{column.0},").join("") + needed
  import_file(tab, "a.csv", "{headings}\n{columns.map(column => "{column.2},").join("")}{cells}")
  expect notice(tab).starts_with("Imported")
  var quoted = List<Text>()
  for index, piece in notice(tab).split('"').list() {
    if index % 2 == 1 { quoted.push(piece) }
  }

  expect quoted == columns.map(column => column.1).filter(name => not known.has(name))
}
