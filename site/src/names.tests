// The limit on names and serials, at every form and import that takes one.
import test_tabs { BrowserTab, css, open_tab }
import ./reading { add_site, fill_in, import_file, in_lane, notice, restore }
import ./rules/fixtures { blade_header, turbine_header }

with test_tabs

const long_turbine = "Ветропарк Кочубеевский, турбина 12"
const long_site = "青海省海南州共和县切吉乡风电场一期工程北区"

test "names of up to 60 characters in any alphabet are added, saved and restored" {
  tab = open_tab("/")
  tab.click("Models and sites")
  add_site(tab, long_site)
  tab.click("Board")
  if each(true, false) {
    tab.click("Add turbine")
    fill_in(tab, [("Name", long_turbine), ("Installation date", "2027-04-02")], "Add")
  } else {
    import_file(tab, "a.csv", "{turbine_header}\n\"{long_turbine}\",Osprey 68,Gull Moor,2027-04-02")
  }

  longest = "Ж".repeat(60)
  import_file(tab, "b.csv", "{turbine_header}\n{longest},Osprey 68,{long_site},2027-04-03")
  tab.reload()
  tab.click("Backups and new boards")
  tab.click("Download a backup")
  other = open_tab("/", browser: "other")
  other.click("Backups and new boards")
  restore(other, "backup.json", tab.downloads()[0].text())
  other.click("Replace")
  for page in [tab, other] {
    expect page.texts(css(".lane h3"))[9..] == [long_turbine, longest, "Spares"]
    expect page.texts(in_lane(longest, ".lane-head > small")) == ["{long_site} · Osprey 68"]
  }
}

test "the refusal of a longer name gives the limit" {
  tab = open_tab("/")
  import_file(
    tab,
    "a.csv",
    "{turbine_header}\n{each("Ж", "W").repeat(61)},Osprey 68,Gull Moor,2027-04-03",
  )
  expect notice(tab)
    == "Nothing was imported. Line 2: The name is blank, or has more than 60 characters."
}

type Entrance = model_form | site_form | turbine_form | blade_form | turbine_file | blade_file

fn enter_name(tab: BrowserTab, entrance: Entrance, name: Str) {
  match entrance {
    :model_form => {
      tab.click("Models and sites")
      for field in ["mass", "moment"] {
        tab.type(css("[aria-label='New model'] [name={field}]"), "1")
      }

      fill_in(tab, [("New model's name", name)], "Add model")
    }
    :site_form => {
      tab.click("Models and sites")
      add_site(tab, name)
    }
    :turbine_form => {
      tab.click("Add turbine")
      fill_in(tab, [("Name", name), ("Installation date", "2027-04-02")], "Add")
    }
    :blade_form => {
      tab.click("Add blade")
      fill_in(tab, [("Serial", name), ("Mass, kg", "1"), ("Static moment, kg·m", "1")], "Add")
    }
    :turbine_file =>
      import_file(tab, "a.csv", "{turbine_header}\n{name},Osprey 68,Gull Moor,2027-04-02")
    :blade_file => {
      tab.click("Blades")
      import_file(tab, "a.csv", "{blade_header}\n{name},Osprey 68,1,1")
    }
  }
}

// These take from one to six bytes each, and the last two take two of the browser's units.
const characters: List<Text> = ["W", "Ж", "青", "𠮷", "कि"]

test "every way to enter a name takes 60 characters whole, and refuses 61 with the limit" {
  set_time_limit(5m)
  (character, count) = (characters[each(0..characters.size)], each(60, 61))
  tab = open_tab("/")
  enter_name(tab, Entrance.all[each(0..Entrance.all.size)], character.repeat(count))
  saved = tab.stored(:local, "board")
  if count == 60 {
    expect saved?.contains("\"{character.repeat(60)}\"") == true
  } else {
    expect saved is none and notice(tab).contains("more than 60 characters")
  }
}
