import test_tabs { BrowserTab, css, open_tab }
import ../reading {
  add_site, fill_in, import_file, in_lane, is_approved, lane, notice, open_with_saved, outlook,
  restore,
}
import ../rules/fixtures { turbine_header }

with test_tabs

test "a board is built up from nothing, to an approved set" {
  tab = open_tab("/")
  tab.click("Start your own")
  tab.click("Replace")
  expect tab.is_visible("No turbines yet")
  tab.click("Enter the blades")
  tab.click("Go to models and sites")
  fill_in(
    tab,
    [("New model's name", "M"), ("Mass tolerance, kg", "5"), ("Moment tolerance, kg·m", "0")],
    "Add model",
  )
  fill_in(
    tab,
    [("New site's name", "Hill"), ("Distance, km", "9"), ("Days to haul", "1")],
    "Add site",
  )
  tab.click("Board")
  expect tab.count(css(".steps .done")) == 1

  tab.click("Enter the blades")
  for mass in ["100", "109", "104", "105"] {
    fill_in(tab, [("Serial", "B{mass}"), ("Mass, kg", mass), ("Static moment, kg·m", "900")], "Add")
  }

  tab.click("Done")
  tab.click("Add the turbines")
  fill_in(tab, [("Name", "T1"), ("Installation date", "2027-03-04")], "Add")
  tab.click("Review T1")
  tab.click("Apply and approve")
  tab.reload()
  expect lane(tab, "T1") == "port: B100 B104 B105" and is_approved(tab, "T1")
  expect tab.texts(in_lane("T1", ".gauge")) == ["5 of 5 kg", "0 of 0 kg·m"]
  expect not tab.is_visible("Start your own")
}

test "a backup is restored in another browser, unless it breaks a rule" {
  tab = open_tab("/")
  tab.click("Approve SF-03")
  tab.click("Backups and new boards")
  tab.click("Download a backup")
  backup = tab.downloads()[0].text()

  other = open_tab("/", browser: "other")
  other.click("Backups and new boards")
  restore(other, "edited.json", backup.replace("21400", "21000"))
  expect notice(other).contains("its sets break the rules")
  restore(other, "backup.json", backup)
  expect not is_approved(other, "SF-03")
  other.click("Replace")
  expect is_approved(other, "SF-03")
}

// The sample, as it was saved when a blade could have only one hold.
const first_backup: Str = embed "first_backup.json"

test "a board or a backup from an earlier version opens with just the holds that it had" {
  is_saved = each(true, false)
  tab = if is_saved { open_with_saved(first_backup) } else { open_tab("/") }
  if not is_saved {
    tab.click("Start your own")
    tab.click("Replace")
    tab.click("Backups and new boards")
    restore(tab, "backup.json", first_backup)
    tab.click("Replace")
  }

  expect not tab.is_visible("Start your own")
  expect tab.texts(css(".blade.held .serial")) == ["K-109", "P-203"]
  expect tab.texts(css(".flag")) == ["Damaged", "Delayed to Mar 12"]
}

test "replacing the board can be declined, or undone" {
  tab = open_tab("/")
  tab.click("Approve SF-03")
  tab.click("Backups and new boards")
  tab.click("Load the sample")
  tab.click("Cancel")
  expect is_approved(tab, "SF-03")
  tab.click("Load the sample")
  tab.click("Replace")
  expect not is_approved(tab, "SF-03")
  tab.click("Undo")
  expect is_approved(tab, "SF-03")
}

// What the page says before it replaces the board, once it has been asked to.
fn replacing_question(tab: BrowserTab) -> Text {
  tab.texts(css("dialog")).first_where(text => text.starts_with("Replace this board")) else ""
}

test "each question before replacing the board says where Undo ends, and advises a backup" {
  tab = open_tab("/")
  way = each("Start your own", "Start an empty board", "Load the sample", "Restore a backup")
  if way != "Start your own" { tab.click("Backups and new boards") }
  if way == "Restore a backup" { restore(tab, "backup.json", first_backup) } else { tab.click(way) }
  for words in ["100 steps", "another tab", "closed or reloaded", "Download a backup first"] {
    expect replacing_question(tab).contains(words)
  }
}

// Each event comes with the words by which the question would warn of it.
test "Undo brings a replaced board back, unless the question warned of what happened since" {
  set_time_limit(5m)
  tab = open_tab("/")
  for label in ["Approve SF-03", "Backups and new boards", "Start an empty board"] {
    tab.click(label)
  }

  question = replacing_question(tab)
  tab.click("Replace")
  tab.click("Models and sites")
  (changes, warning) =
    each((99, none), (100, some("100 steps")), (1, some("another tab")), (1, some("reloaded")))

  for number in 0..changes { add_site(tab, "S{number}") }
  if warning == "reloaded" { tab.reload() }
  if warning == "another tab" {
    other = open_tab("/")
    other.click("Models and sites")
    add_site(other, "Elsewhere")
  }

  tab.click("Board")
  for _ in 0..=changes { tab.press("ctrl+z") }
  expect is_approved(tab, "SF-03") == (warning is none)
  if warning is some(words) { expect question.contains(words) }
}

const sf_04 = "SF-04,Osprey 68,Saltcote Fen,2027-04-02"

test "imported turbines have empty sets, and one Undo takes them all back" {
  tab = open_tab("/")
  import_file(
    tab,
    "farm.csv",
    "{turbine_header}\n{sf_04}\nHR-04,Kestrel 81,Harrow Ridge,2027-03-30",
  )
  expect notice(tab).contains("Imported 2 turbines.")
  expect tab.texts(css(".plate"))[9..] == ["HR-04 Mar 30", "SF-04 Apr 2"]
  expect tab.texts(in_lane("SF-04", ".lane-head > small")) == ["Saltcote Fen · Osprey 68"]
  expect outlook(tab, "SF-04") == "3 blades short"
  tab.click("Undo")
  expect tab.count(css(".plate")) == 9 and tab.is_disabled("Undo")
}

test "an import of turbines names the column that it ignores" {
  tab = open_tab("/")
  header = "name,model,site,{each("install_on", "install_on\u{a0}")},crane"
  import_file(tab, "farm.csv", "{header}\nGM-04,Kestrel 81,Gull Moor,2027-04-02,A")
  expect notice(tab) == `Imported 1 turbine. The column "crane" was ignored.`
  expect tab.texts(css(".plate"))[9..] == ["GM-04 Apr 2"]
}

test "a long heading fits in the notice that names it" {
  set_time_limit(120s)
  tab = open_tab("/")
  import_file(tab, "farm.csv", "{"note".repeat(30)},{turbine_header}\n,{sf_04}")
  expect notice(tab).contains("note".repeat(30)) and not tab.overflows_horizontally(css(".toast"))
}

test "a file of turbines with one bad line is refused, with the line and the reason" {
  tab = open_tab("/")
  for number, (row, reason) in [
    ("GM-01,Osprey 68,Saltcote Fen,2027-04-03", "GM-01 is already on the board."),
    ("SF-04,Osprey 68,Saltcote Fen,2027-04-03", "SF-04 is already on the board."),
    (" ,Osprey 68,Saltcote Fen,2027-04-03", "The name is blank, or has more than 60 characters."),
    ("SF-05,Osprey 68,Nowhere,2027-04-03", "There's no site called Nowhere on the board."),
    ("SF-05,Heron,Saltcote Fen,2027-04-03", "There's no model called Heron on the board."),
    ("SF-05,Osprey 68,Saltcote Fen,2027-02-30", "install_on has to be a real date"),
  ] {
    import_file(tab, "{number}.csv", "{turbine_header}\n{sf_04}\n{row}")
    expect notice(tab).contains("Nothing was imported. Line 3: {reason}")
  }

  import_file(tab, "no-site.csv", "name,model,install_on\nSF-04,Osprey 68,2027-04-02")
  expect notice(tab).contains("Nothing was imported. Line 1: There's no column called site.")
  expect tab.count(css(".plate")) == 9 and tab.is_disabled("Undo")
}

test "a turbine that's imported with the first or the last of all dates can be shown" {
  tab = open_tab("/")
  rows = "First,Osprey 68,Gull Moor,0000-01-01\nLast,Osprey 68,Gull Moor,9999-12-31"
  import_file(tab, "far.csv", "{turbine_header}\n{rows}")
  tab.reload()
  expect ["First", "Last"].all(name => outlook(tab, name) == "3 blades short")
}
