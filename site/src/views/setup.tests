import test_tabs { BrowserTab, css, open_tab }
import ../reading { in_lane, is_approved, lane, notice, outlook }

with test_tabs

fn field(section: Str, name: Str) -> Text { css("section[aria-label='{section}'] [name={name}]") }

fn open_setup() -> BrowserTab {
  tab = open_tab("/")
  tab.click("Models and sites")
  tab
}

test "a tighter tolerance withdraws approvals by name, and Undo brings them back" {
  tab = open_setup()

  // The gaps in mass are 44 kg for HR-01, 53 kg for HR-02 and 46 kg for HR-03.
  tab.type(field("Kestrel 81", "mass"), "44")
  tab.click("Save Kestrel 81")
  expect notice(tab).contains("That withdraws the approval of HR-02 and HR-03.")
  tab.click("Board")
  expect is_approved(tab, "HR-01") and outlook(tab, "HR-02") == "Out of balance"
  expect tab.is_visible("And 1 more, marked on the board below.")

  tab.click("Models and sites")
  tab.click("Undo")
  expect tab.value(field("Kestrel 81", "mass")) == "60"
}

test "each model's plot has its own sets and spares" {
  tab = open_setup()
  expect tab.texts(css("[aria-label='Osprey 68'] .set-name")) == ["SF-01", "SF-02", "SF-03"]
  expect tab.texts(css("[aria-label='Kestrel 81'] .dot-name")) == ["K-119", "K-120"]
}

test "a longer road changes the dates and the hauling" {
  tab = open_setup()
  tab.type(field("Saltcote Fen", "days"), "3")
  tab.click("Save Saltcote Fen")
  tab.type(field("Harrow Ridge", "km"), "1500")
  tab.click("Save Harrow Ridge")
  tab.click("Board")
  expect outlook(tab, "SF-01") == "8 days late"
  tab.click("Review GM-03")
  expect tab.is_visible("2 swaps, 1,500 km of extra hauling")
}

test "a model or a site is added once, and removed only while nothing uses it" {
  tab = open_setup()
  for (name, answer) in [
    ("   ", "That name is blank"), ("Tern 90", "is added"), ("Tern 90", "already"),
  ] {
    tab.type("New model's name", name)
    tab.type(field("New model", "mass"), "40")
    tab.type(field("New model", "moment"), "700")
    tab.click("Add model")
    expect notice(tab).contains(answer)
  }

  expect tab.value(field("Tern 90", "moment")) == "700"
  tab.click("Remove Tern 90")
  tab.click("Remove Gull Moor")
  expect notice(tab).contains("Gull Moor can't be removed")
  expect tab.texts(css("h3"))
    == ["Kestrel 81", "Osprey 68", "Gull Moor", "Harrow Ridge", "Saltcote Fen"]
}

test "a removed turbine's blades can be found again for a new one" {
  tab = open_tab("/")
  tab.click("Open turbine SF-03")
  tab.click("Remove turbine")
  tab.click("Add turbine")
  tab.type("Name", "GM-04")
  tab.type("Blade model", "Osprey 68")
  tab.type("Installation date", "2027-04-02")
  tab.click("Add")
  tab.click("3 blades short: regroup GM-04")
  tab.click("Apply and approve")
  expect lane(tab, "GM-04") == "port: P-207 P-208 P-209" and is_approved(tab, "GM-04")
  expect tab.texts(in_lane("GM-04", "small")) == ["Gull Moor · Osprey 68"]
}

test "moving a date can rescue it, but a turbine that's being built stays at its site" {
  tab = open_tab("/")
  tab.click("Open turbine SF-01")
  tab.type("Installation date", "2027-03-15")
  tab.click("Save")
  expect outlook(tab, "SF-01") == "On time"
  expect tab.texts(css(".lane h3"))[2..6] == ["GM-03", "HR-01", "SF-01", "HR-02"]

  tab.click("Open turbine GM-02")
  tab.type("Site", "Harrow Ridge")
  tab.click("Save")
  expect notice(tab).contains("GM-02 has installed blades")
}

test "a turbine that's at risk can be removed, and a far date shows its year" {
  tab = open_tab("/")
  tab.click("Open turbine GM-03")
  tab.click("Remove turbine")
  expect tab.count(css(".risk")) == 1
  expect tab.texts(in_lane("Spares", ".recall"))
    == ["Recall from Gull Moor", "Recall from Gull Moor"]

  tab.click("Open turbine SF-01")
  tab.type("Installation date", "2072-03-09")
  tab.click("Save")
  expect tab.texts(in_lane("SF-01", "time")) == ["Mar 9, 2072"]
}
