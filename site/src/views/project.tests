import test_tabs { BrowserTab, css, open_tab }
import ../reading { import_file, in_lane, is_approved, lane, notice, open_with_saved, outlook }
import ../rules/fixtures { blade_header, turbine_header }

with test_tabs

fn restore(tab: BrowserTab, name: Str, text: Str) {
  tab.add_file(name, "application/json", text.bytes)
  tab.type(css("dialog input[type=file]"), name)
}

fn fill_in(tab: BrowserTab, entries: [(Str, Str)], button: Str) {
  for (label, text) in entries { tab.type(label, text) }
  tab.click(button)
}

test "a board is built up from nothing, to an approved set" {
  tab = open_tab("/")
  tab.click("Start your own")
  tab.click("Replace")
  expect tab.is_visible("No turbines yet")
  tab.click("Enter the blades")
  tab.click("Go to models and sites")
  fill_in(
    tab,
    [("New model's name", "M"), ("Mass tolerance, kg", "5"), ("Moment tolerance, kg·m", "0")],
    "Add model",
  )
  fill_in(
    tab,
    [("New site's name", "Hill"), ("Distance, km", "9"), ("Days to haul", "1")],
    "Add site",
  )
  tab.click("Board")
  expect tab.count(css(".steps .done")) == 1

  tab.click("Enter the blades")
  for mass in ["100", "109", "104", "105"] {
    fill_in(tab, [("Serial", "B{mass}"), ("Mass, kg", mass), ("Static moment, kg·m", "900")], "Add")
  }

  tab.click("Done")
  tab.click("Add the turbines")
  fill_in(tab, [("Name", "T1"), ("Installation date", "2027-03-04")], "Add")
  tab.click("Review T1")
  tab.click("Apply and approve")
  tab.reload()
  expect lane(tab, "T1") == "port: B100 B104 B105" and is_approved(tab, "T1")
  expect tab.texts(in_lane("T1", ".gauge")) == ["5 of 5 kg", "0 of 0 kg·m"]
  expect not tab.is_visible("Start your own")
}

test "a backup is restored in another browser, unless it breaks a rule" {
  tab = open_tab("/")
  tab.click("Approve SF-03")
  tab.click("Backups and new boards")
  tab.click("Download a backup")
  backup = tab.downloads()[0].text()

  other = open_tab("/", browser: "other")
  other.click("Backups and new boards")
  restore(other, "edited.json", backup.replace("21400", "21000"))
  expect notice(other).contains("its sets break the rules")
  restore(other, "backup.json", backup)
  expect not is_approved(other, "SF-03")
  other.click("Replace")
  expect is_approved(other, "SF-03")
}

// The sample, as it was saved when a blade could have only one hold.
const first_backup: Str = embed "first_backup.json"

test "a board or a backup from an earlier version opens with just the holds that it had" {
  is_saved = each(true, false)
  tab = if is_saved { open_with_saved(first_backup) } else { open_tab("/") }
  if not is_saved {
    tab.click("Start your own")
    tab.click("Replace")
    tab.click("Backups and new boards")
    restore(tab, "backup.json", first_backup)
    tab.click("Replace")
  }

  expect not tab.is_visible("Start your own")
  expect tab.texts(css(".blade.held .serial")) == ["K-109", "P-203"]
  expect tab.texts(css(".flag")) == ["Damaged", "Delayed to Mar 12"]
}

test "replacing the board can be declined, or undone" {
  tab = open_tab("/")
  tab.click("Approve SF-03")
  tab.click("Backups and new boards")
  tab.click("Load the sample")
  tab.click("Cancel")
  expect is_approved(tab, "SF-03")
  tab.click("Load the sample")
  tab.click("Replace")
  expect not is_approved(tab, "SF-03")
  tab.click("Undo")
  expect is_approved(tab, "SF-03")
}

// What the page says before it replaces the board, once it has been asked to.
fn replacing_question(tab: BrowserTab) -> Text {
  tab.texts(css("dialog")).first_where(text => text.starts_with("Replace this board")) else ""
}

test "each question before replacing the board says where Undo ends, and advises a backup" {
  tab = open_tab("/")
  way = each("Start your own", "Start an empty board", "Load the sample", "Restore a backup")
  if way != "Start your own" { tab.click("Backups and new boards") }
  if way == "Restore a backup" { restore(tab, "backup.json", first_backup) } else { tab.click(way) }
  for words in ["100 steps", "another tab", "closed or reloaded", "Download a backup first"] {
    expect replacing_question(tab).contains(words)
  }
}

fn add_site(tab: BrowserTab, name: Str) {
  for field in ["km", "days"] { tab.type(css("[aria-label='New site'] [name={field}]"), "1") }
  fill_in(tab, [("New site's name", name)], "Add site")
}

// Each event comes with the words by which the question would warn of it.
test "Undo brings a replaced board back, unless the question warned of what happened since" {
  set_time_limit(5m)
  tab = open_tab("/")
  for label in ["Approve SF-03", "Backups and new boards", "Start an empty board"] {
    tab.click(label)
  }

  question = replacing_question(tab)
  tab.click("Replace")
  tab.click("Models and sites")
  (changes, warning) =
    each((99, none), (100, some("100 steps")), (1, some("another tab")), (1, some("reloaded")))

  for number in 0..changes { add_site(tab, "S{number}") }
  if warning == "reloaded" { tab.reload() }
  if warning == "another tab" {
    other = open_tab("/")
    other.click("Models and sites")
    add_site(other, "Elsewhere")
  }

  tab.click("Board")
  for _ in 0..=changes { tab.press("ctrl+z") }
  expect is_approved(tab, "SF-03") == (warning is none)
  if warning is some(words) { expect question.contains(words) }
}

const sf_04 = "SF-04,Osprey 68,Saltcote Fen,2027-04-02"

test "imported turbines have empty sets, and one Undo takes them all back" {
  tab = open_tab("/")
  import_file(
    tab,
    "farm.csv",
    "{turbine_header}\n{sf_04}\nHR-04,Kestrel 81,Harrow Ridge,2027-03-30",
  )
  expect notice(tab).contains("Imported 2 turbines.")
  expect tab.texts(css(".plate"))[9..] == ["HR-04 Mar 30", "SF-04 Apr 2"]
  expect tab.texts(in_lane("SF-04", ".lane-head > small")) == ["Saltcote Fen · Osprey 68"]
  expect outlook(tab, "SF-04") == "3 blades short"
  tab.click("Undo")
  expect tab.count(css(".plate")) == 9 and tab.is_disabled("Undo")
}

test "an import of turbines names the column that it ignores" {
  tab = open_tab("/")
  header = "name,model,site,{each("install_on", "install_on\u{a0}")},crane"
  import_file(tab, "farm.csv", "{header}\nGM-04,Kestrel 81,Gull Moor,2027-04-02,A")
  expect notice(tab) == `Imported 1 turbine. The column "crane" was ignored.`
  expect tab.texts(css(".plate"))[9..] == ["GM-04 Apr 2"]
}

test "a long heading fits in the notice that names it" {
  set_time_limit(120s)
  tab = open_tab("/")
  import_file(tab, "farm.csv", "{"note".repeat(30)},{turbine_header}\n,{sf_04}")
  expect notice(tab).contains("note".repeat(30)) and not tab.overflows_horizontally(css(".toast"))
}

test "a file of turbines with one bad line is refused, with the line and the reason" {
  tab = open_tab("/")
  for number, (row, reason) in [
    ("GM-01,Osprey 68,Saltcote Fen,2027-04-03", "GM-01 is already on the board."),
    ("SF-04,Osprey 68,Saltcote Fen,2027-04-03", "SF-04 is already on the board."),
    (" ,Osprey 68,Saltcote Fen,2027-04-03", "The name is blank, or has more than 60 characters."),
    ("SF-05,Osprey 68,Nowhere,2027-04-03", "There's no site called Nowhere on the board."),
    ("SF-05,Heron,Saltcote Fen,2027-04-03", "There's no model called Heron on the board."),
    ("SF-05,Osprey 68,Saltcote Fen,2027-02-30", "install_on has to be a real date"),
  ] {
    import_file(tab, "{number}.csv", "{turbine_header}\n{sf_04}\n{row}")
    expect notice(tab).contains("Nothing was imported. Line 3: {reason}")
  }

  import_file(tab, "no-site.csv", "name,model,install_on\nSF-04,Osprey 68,2027-04-02")
  expect notice(tab).contains("Nothing was imported. Line 1: There's no column called site.")
  expect tab.count(css(".plate")) == 9 and tab.is_disabled("Undo")
}

test "a turbine that's imported with the first or the last of all dates can be shown" {
  tab = open_tab("/")
  rows = "First,Osprey 68,Gull Moor,0000-01-01\nLast,Osprey 68,Gull Moor,9999-12-31"
  import_file(tab, "far.csv", "{turbine_header}\n{rows}")
  tab.reload()
  expect ["First", "Last"].all(name => outlook(tab, name) == "3 blades short")
}

const long_turbine = "Ветропарк Кочубеевский, турбина 12"
const long_site = "青海省海南州共和县切吉乡风电场一期工程北区"

test "names of up to 60 characters in any alphabet are added, saved and restored" {
  tab = open_tab("/")
  tab.click("Models and sites")
  add_site(tab, long_site)
  tab.click("Board")
  if each(true, false) {
    tab.click("Add turbine")
    fill_in(tab, [("Name", long_turbine), ("Installation date", "2027-04-02")], "Add")
  } else {
    import_file(tab, "a.csv", "{turbine_header}\n\"{long_turbine}\",Osprey 68,Gull Moor,2027-04-02")
  }

  longest = "Ж".repeat(60)
  import_file(tab, "b.csv", "{turbine_header}\n{longest},Osprey 68,{long_site},2027-04-03")
  tab.reload()
  tab.click("Backups and new boards")
  tab.click("Download a backup")
  other = open_tab("/", browser: "other")
  other.click("Backups and new boards")
  restore(other, "backup.json", tab.downloads()[0].text())
  other.click("Replace")
  for page in [tab, other] {
    expect page.texts(css(".lane h3"))[9..] == [long_turbine, longest, "Spares"]
    expect page.texts(in_lane(longest, ".lane-head > small")) == ["{long_site} · Osprey 68"]
  }
}

test "the refusal of a longer name gives the limit" {
  tab = open_tab("/")
  import_file(
    tab,
    "a.csv",
    "{turbine_header}\n{each("Ж", "W").repeat(61)},Osprey 68,Gull Moor,2027-04-03",
  )
  expect notice(tab)
    == "Nothing was imported. Line 2: The name is blank, or has more than 60 characters."
}

type Entrance = model_form | site_form | turbine_form | blade_form | turbine_file | blade_file

fn enter_name(tab: BrowserTab, entrance: Entrance, name: Str) {
  match entrance {
    :model_form => {
      tab.click("Models and sites")
      for field in ["mass", "moment"] {
        tab.type(css("[aria-label='New model'] [name={field}]"), "1")
      }

      fill_in(tab, [("New model's name", name)], "Add model")
    }
    :site_form => {
      tab.click("Models and sites")
      add_site(tab, name)
    }
    :turbine_form => {
      tab.click("Add turbine")
      fill_in(tab, [("Name", name), ("Installation date", "2027-04-02")], "Add")
    }
    :blade_form => {
      tab.click("Add blade")
      fill_in(tab, [("Serial", name), ("Mass, kg", "1"), ("Static moment, kg·m", "1")], "Add")
    }
    :turbine_file =>
      import_file(tab, "a.csv", "{turbine_header}\n{name},Osprey 68,Gull Moor,2027-04-02")
    :blade_file => {
      tab.click("Blades")
      import_file(tab, "a.csv", "{blade_header}\n{name},Osprey 68,1,1")
    }
  }
}

// These take from one to six bytes each, and the last two take two of the browser's units.
const characters: List<Text> = ["W", "Ж", "青", "𠮷", "कि"]

test "every way to enter a name takes 60 characters whole, and refuses 61 with the limit" {
  set_time_limit(5m)
  (character, count) = (characters[each(0..characters.size)], each(60, 61))
  tab = open_tab("/")
  enter_name(tab, Entrance.all[each(0..Entrance.all.size)], character.repeat(count))
  saved = tab.stored(:local, "board")
  if count == 60 {
    expect saved?.contains("\"{character.repeat(60)}\"") == true
  } else {
    expect saved is none and notice(tab).contains("more than 60 characters")
  }
}
