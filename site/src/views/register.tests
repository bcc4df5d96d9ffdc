import test_tabs { BrowserTab, css, open_tab }
import ../reading { import_file, lane, notice }

with test_tabs

fn open_register() -> BrowserTab {
  tab = open_tab("/")
  tab.click("Blades")
  tab
}

fn import_rows(tab: BrowserTab, name: Str, rows: Str) {
  import_file(tab, name, "serial,model,mass_kg,moment_kgm\n{rows}")
}

test "the table has each blade's figures, and opens its dialog" {
  tab = open_register()
  expect tab.texts(css("tbody tr:nth-child(9) td"))
    == ["K-109", "Kestrel 81", "21,412", "514,300", "Storage yard", "GM-03", "Damaged"]
  tab.click("K-120")
  expect tab.is_visible("Kestrel 81 · Spare · Port")
}

test "a file is imported whole or not at all" {
  tab = open_register()
  import_rows(tab, "bad.csv", "K-121,Kestrel 81,21410,514800\nK-101,Kestrel 81,1,1")
  expect notice(tab).contains("Nothing was imported. Line 3: K-101 is already on the board.")
  expect tab.is_disabled("Undo")
  import_rows(tab, "good.csv", "K-121,Kestrel 81,21410,514800\nP-211,Osprey 68,14800,296000")
  expect notice(tab).contains("Imported 2 blades.")
  tab.click("Board")
  expect lane(tab, "Spares") == "port: K-120 K-121 P-211; yard: K-119 P-210"
}

test "the table is exported" {
  tab = open_register()
  tab.click("Export CSV")
  expect tab.downloads().map(file => file.name) == ["blades-2027-03-01.csv"]
  expect tab.downloads()[0].text().lines()[9]
    == "K-109,Kestrel 81,21412,514300,Storage yard,GM-03,damaged"
}

test "an exported list doesn't bring a damaged or an installed blade back as a sound spare" {
  tab = open_register()
  tab.click("Export CSV")

  // The serials are changed, so that the same board can take them.
  lines = tab.downloads()[0].text().replace("K-1", "X-1").lines().map(line => Text(line))
  import_file(tab, "installed.csv", "{lines[0]}\n{lines[1]}")
  expect notice(tab).contains("Nothing was imported. Line 2: X-101 is listed as installed")
  import_file(tab, "damaged.csv", "{lines[0]}\n{lines[9]}")
  expect notice(tab).contains("Imported 1 blade.")
  tab.click("Board")
  expect tab.texts(css("[data-blade=X-109] .flag")) == ["Damaged"]
  expect tab.is_visible("Best option: 3 swaps and no extra hauling. Rescues GM-03.")
}

test "a blade that's damaged and delayed is exported and imported with both holds" {
  tab = open_register()
  tab.click("P-203")
  tab.click("Hold for damage")
  tab.click("Not now")
  tab.click("Export CSV")
  expect tab.downloads()[0].text().lines()[23]
    == "P-203,Osprey 68,14855,296900,Port,SF-01,damaged and delayed to 2027-03-12"

  import_file(
    tab,
    "both.csv",
    "serial,model,mass_kg,moment_kgm,hold\nP-301,Osprey 68,14850,296800,damaged and delayed to 2027-03-12",
  )
  tab.click("Board")
  expect lane(tab, "Spares") == "port: K-120 P-301; yard: K-119 P-210"
  expect tab.texts(css("[data-blade=P-301] .flag")) == ["Damaged", "Delayed to Mar 12"]
}
