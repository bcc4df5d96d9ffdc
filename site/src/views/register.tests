import test_tabs { BrowserTab, css, open_tab }
import ../reading { import_file, in_lane, is_approved, lane, notice, outlook }
import ../rules/fixtures { blade_header }

with test_tabs

fn open_register() -> BrowserTab {
  tab = open_tab("/")
  tab.click("Blades")
  tab
}

fn import_rows(tab: BrowserTab, name: Str, rows: Str) {
  import_file(tab, name, "{blade_header}\n{rows}")
}

test "the table has each blade's figures, and opens its dialog" {
  tab = open_register()
  expect tab.texts(css("tbody tr:nth-child(9) td"))
    == ["K-109", "Kestrel 81", "21,412", "514,300", "Storage yard", "GM-03", "Damaged"]
  tab.click("K-120")
  expect tab.is_visible("Kestrel 81 · Spare · Port")
}

test "a file is imported whole or not at all" {
  tab = open_register()
  import_rows(tab, "bad.csv", "K-121,Kestrel 81,21410,514800\nK-101,Kestrel 81,1,1")
  expect notice(tab).contains(
    "Nothing was imported. Line 3: K-101 is installed, so its measurements can't be changed."
  )
  expect tab.is_disabled("Undo")
  import_rows(tab, "good.csv", "K-121,Kestrel 81,21410,514800\nP-211,Osprey 68,14800,296000")
  expect notice(tab).contains("Imported blades: 2 added, 0 updated and 0 unchanged.")
  tab.click("Board")
  expect lane(tab, "Spares") == "port: K-120 K-121 P-211; yard: K-119 P-210"
}

test "the table is exported" {
  tab = open_register()
  tab.click("Export CSV")
  expect tab.downloads().map(file => file.name) == ["blades-2027-03-01.csv"]
  expect tab.downloads()[0].text().lines()[9]
    == "K-109,Kestrel 81,21412,514300,Storage yard,GM-03,damaged"
}

test "an exported list doesn't bring a damaged or an installed blade back as a sound spare" {
  tab = open_register()
  tab.click("Export CSV")

  // The serials are changed, so that the same board can take them.
  lines = tab.downloads()[0].text().replace("K-1", "X-1").lines().map(line => Text(line))
  import_file(tab, "installed.csv", "{lines[0]}\n{lines[1]}")
  expect notice(tab).contains("Nothing was imported. Line 2: X-101 is listed as installed")
  import_file(tab, "damaged.csv", "{lines[0]}\n{lines[9]}")
  expect notice(tab).contains("Imported blades: 1 added, 0 updated and 0 unchanged.")
  tab.click("Board")
  expect tab.texts(css("[data-blade=X-109] .flag")) == ["Damaged"]
  expect tab.is_visible("Best option: 3 swaps and no extra hauling. Rescues GM-03.")
}

test "a blade that's damaged and delayed is exported and imported with both holds" {
  tab = open_register()
  tab.click("P-203")
  tab.click("Hold for damage")
  tab.click("Not now")
  tab.click("Export CSV")
  expect tab.downloads()[0].text().lines()[23]
    == "P-203,Osprey 68,14855,296900,Port,SF-01,damaged and delayed to 2027-03-12"

  import_file(
    tab,
    "both.csv",
    "{blade_header},hold\nP-301,Osprey 68,14850,296800,damaged and delayed to 2027-03-12",
  )
  tab.click("Board")
  expect lane(tab, "Spares") == "port: K-120 P-301; yard: K-119 P-210"
  expect tab.texts(css("[data-blade=P-301] .flag")) == ["Damaged", "Delayed to Mar 12"]
}

// A blade's cells in the table, after its serial and its model.
fn row(tab: BrowserTab, serial: Str) -> Text {
  cells = tab.texts(css("tbody td"))
  at = cells.find_where(cell => cell == serial) else return "not listed"
  cells[at + 2..at + 7].join(" | ").trim()
}

fn spread(tab: BrowserTab, name: Str) -> Text { tab.texts(in_lane(name, ".gauge")).join(", ") }

fn counts(tab: BrowserTab, words: Str) -> Bool { notice(tab).contains("Imported blades: {words}.") }

const k_119 = "K-119,Kestrel 81,21600,518650"

test "one file adds, updates and leaves alone, and one Undo takes it all back" {
  tab = open_register()
  expect tab.has_text(css("main small"), "its stage, set and hold columns are ignored")
  import_rows(tab, "a.csv", "{k_119}\nK-121,Kestrel 81,21590,518500\nP-210,Osprey 68,14930,298500")
  expect counts(tab, "1 added, 1 updated and 1 unchanged")
  if each(false, true) {
    tab.click("Undo")
    expect row(tab, "K-119") == "21,612 | 518,800 | Storage yard | Spare |"
    expect row(tab, "K-121") == "not listed" and tab.is_disabled("Undo")
  } else {
    for _ in 0..2 {
      expect row(tab, "K-119") == "21,600 | 518,650 | Storage yard | Spare |"
      expect row(tab, "K-121") == "21,590 | 518,500 | Port | Spare |"
      tab.reload()
      tab.click("Blades")
    }
  }
}

test "an update changes only a set's spread, and repeating it adds nothing to undo" {
  tab = open_tab("/")
  was = tab.texts(css("[data-lane=HR-02]")).join("")
  tab.click("Blades")
  import_rows(tab, "a.csv", "K-113,Kestrel 81,21460,515800")
  tab.click("Board")
  expect spread(tab, "HR-02") == "45 of 60 kg, 950 of 1,200 kg·m"
  expect tab.texts(css("[data-lane=HR-02]")).join("")
    == was.replace("53 of", "45 of").replace("1,050 of", "950 of").replace("21,452", "21,460")

  tab.click("Blades")
  import_rows(tab, "again.csv", "K-113,Kestrel 81,21460,515800")
  expect counts(tab, "0 added, 0 updated and 1 unchanged")
  tab.click("Undo")
  expect row(tab, "K-113") == "21,452 | 515,700 | Storage yard | HR-02 |"
}

test "an update keeps a blade's stage, set and holds, whatever the file says" {
  tab = open_register()
  lines = "k-109,Kestrel 81,21412,514400,Port,HR-03,\nP-203,Osprey 68,14850,296900,,,damaged"
  import_file(tab, "a.csv", "{blade_header},stage,set,hold\n{lines}")
  expect counts(tab, "0 added, 2 updated and 0 unchanged")
  expect row(tab, "K-109") == "21,412 | 514,400 | Storage yard | GM-03 | Damaged"
  expect row(tab, "P-203") == "14,850 | 296,900 | Port | SF-01 | Delayed to Mar 12"
  tab.click("Board")
  expect spread(tab, "GM-03") == "25 of 60 kg, 700 of 1,200 kg·m"
  expect spread(tab, "SF-01") == "30 of 50 kg, 500 of 900 kg·m"
  expect outlook(tab, "SF-01") == "6 days late"
}

test "an export that's imported as it is changes nothing" {
  tab = open_register()
  tab.click("Export CSV")
  import_file(tab, "export.csv", tab.downloads()[0].text())
  expect counts(tab, "0 added, 0 updated and 30 unchanged")
  tab.click("Export CSV")
  expect tab.downloads()[1].text() == tab.downloads()[0].text() and tab.is_disabled("Undo")
  tab.click("Board")
  expect tab.is_visible("Start your own")
}

test "a bad row refuses the updates above it too" {
  tab = open_register()
  for number, (bad, reason) in [
    ("K-120,Osprey 68,21428,517050", "The model of K-120 is Kestrel 81, not Osprey 68."),
    ("k-119,Kestrel 81,21600,518650", "K-119 is in the file twice."),
    (
      "K-120,Kestrel 81,,517050",
      "mass_kg has to be a whole number from 1 to 1,000,000, in plain digits.",
    ),
  ] {
    import_rows(tab, "{number}.csv", "{k_119}\n{bad}")
    expect notice(tab).contains("Nothing was imported. Line 3: {reason}")
    expect row(tab, "K-119").starts_with("21,612 |") and tab.is_disabled("Undo")
  }
}

test "a file's holds count for a new blade, and not for one that's on the board" {
  tab = open_register()
  lines = "K-121,Kestrel 81,21590,518500,damaged\nK-120,Kestrel 81,21430,517050,damaged"
  import_file(tab, "a.csv", "{blade_header},hold\n{lines}")
  expect row(tab, "K-121") == "21,590 | 518,500 | Port | Spare | Damaged"
  expect row(tab, "K-120") == "21,430 | 517,050 | Port | Spare |"
}

test "a set keeps its approval if it ends within the tolerance, and the notice names one that doesn't" {
  tab = open_register()

  // Each blade of HR-02 is 100 kg heavier, but only one of HR-03's is.
  lines = [
    "K-113,Kestrel 81,21552,515700",
    "K-117,Kestrel 81,21670,517900",
    "K-114,Kestrel 81,21596,516200",
    "K-115,Kestrel 81,21605,516750",
  ]
  import_rows(tab, "a.csv", lines.join("\n"))
  expect notice(tab).contains("4 updated and 0 unchanged. That withdraws the approval of HR-03.")
  tab.click("Board")
  expect is_approved(tab, "HR-02") and not is_approved(tab, "HR-03")
  expect outlook(tab, "HR-03") == "Out of balance"
}

const k_130 = "K-130,Kestrel 81,21410,514800"

// Imports K-130 with these further headings and cells.
fn import_k_130(tab: BrowserTab, headings: Str, cells: Str) {
  import_file(tab, "k-130.csv", "{blade_header},{headings}\n{k_130},{cells}")
}

test "a blade keeps its hold under a heading that has a character which can't be seen" {
  tab = open_register()
  import_k_130(tab, each("hold\u{a0}", "\u{200b}hold"), "damaged")
  expect notice(tab) == "Imported blades: 1 added, 0 updated and 0 unchanged."
  expect row(tab, "K-130") == "21,410 | 514,800 | Port | Spare | Damaged"
  tab.click("Board")
  expect tab.is_visible("Best option: 3 swaps and no extra hauling. Rescues GM-03.")
}

test "such a character doesn't hide an installed blade, or a heading that's there twice" {
  (headings, cells, reason) = each(
    ("stage\u{a0}", "Installed", "Line 2: K-130 is listed as installed"),
    ("stage", "Installed\u{200b}", "Line 2: K-130 is listed as installed"),
    ("hold,hold\u{a0}", ",damaged", "Line 1: Two columns have the same heading."),
    ("hold,hold", ",damaged", "Line 1: Two columns have the same heading."),
  )

  tab = open_register()
  import_k_130(tab, headings, cells)
  expect notice(tab).contains("Nothing was imported. {reason}") and tab.is_disabled("Undo")
}

test "a column that's ignored is named, unless it's one of the export's" {
  tab = open_register()
  tab.click("Export CSV")
  import_file(tab, "export.csv", tab.downloads()[0].text())
  expect notice(tab) == "Imported blades: 0 added, 0 updated and 30 unchanged."
  import_k_130(tab, "holds", "damaged")
  expect notice(tab)
    == `Imported blades: 1 added, 0 updated and 0 unchanged. The column "holds" was ignored.`
  expect row(tab, "K-130") == "21,410 | 514,800 | Port | Spare |"
}

test "the refusal of a figure gives its range" {
  tab = open_register()
  import_rows(tab, "mass.csv", "K-119,Kestrel 81,21600000,518650")
  expect notice(tab).contains("Line 2: mass_kg has to be a whole number from 1 to 1,000,000,")
  import_rows(tab, "moment.csv", "K-119,Kestrel 81,21600,100000001")
  expect notice(tab).contains("Line 2: moment_kgm has to be a whole number from 1 to 100,000,000,")
  import_rows(tab, "largest.csv", "K-119,Kestrel 81,1000000,100000000")
  expect counts(tab, "0 added, 1 updated and 0 unchanged")
}

test "one notice gives the counts, the approval that's lost and the columns that are ignored" {
  tab = open_register()
  lines = [
    "serial\tmodel\tmass_kg\tmoment_kgm\tcrane\t\tNotes",
    "K-117\tKestrel 81\t21670\t517900\t\t\t",
    "K-121\tKestrel 81\t21590\t518500\t\t\t",
  ]
  import_file(tab, "a.tsv", lines.join("\n"))
  expect notice(tab)
    == `Imported blades: 1 added, 1 updated and 0 unchanged. That withdraws the approval of HR-03. The columns "crane" and "Notes" were ignored.`
  tab.click("Board")
  expect tab.texts(css(".risk h2")).last()
    == "HR-03 is due Mar 23. Its blades are outside the tolerance."
  tab.click("Undo")
  expect tab.is_disabled("Undo")
}
