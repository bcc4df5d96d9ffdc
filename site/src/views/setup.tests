import test_tabs { BrowserTab, css, open_tab }
import ../reading { is_approved, notice, outlook }

with test_tabs

fn field(section: Str, name: Str) -> Text { css("section[aria-label='{section}'] [name={name}]") }

fn open_setup() -> BrowserTab {
  tab = open_tab("/")
  tab.click("Models and sites")
  tab
}

test "a tighter tolerance withdraws approvals by name, and Undo brings them back" {
  tab = open_setup()

  // The gaps in mass are 44 kg for HR-01, 53 kg for HR-02 and 46 kg for HR-03.
  tab.type(field("Kestrel 81", "mass"), "44")
  tab.click("Save Kestrel 81")
  expect notice(tab).contains("That withdraws the approval of HR-02 and HR-03.")
  tab.click("Board")
  expect is_approved(tab, "HR-01") and outlook(tab, "HR-02") == "Out of balance"
  expect tab.is_visible("And 1 more, marked on the board below.")

  tab.click("Models and sites")
  tab.click("Undo")
  expect tab.value(field("Kestrel 81", "mass")) == "60"
}

test "each model's plot has its own sets and spares" {
  tab = open_setup()
  expect tab.texts(css("[aria-label='Osprey 68'] .set-name")) == ["SF-01", "SF-02", "SF-03"]
  expect tab.texts(css("[aria-label='Kestrel 81'] .dot-name")) == ["K-119", "K-120"]
}

test "a longer road changes the dates and the hauling" {
  tab = open_setup()
  tab.type(field("Saltcote Fen", "days"), "3")
  tab.click("Save Saltcote Fen")
  tab.type(field("Harrow Ridge", "km"), "1500")
  tab.click("Save Harrow Ridge")
  tab.click("Board")
  expect outlook(tab, "SF-01") == "8 days late"
  tab.click("Review GM-03")
  expect tab.is_visible("2 swaps, 1,500 km of extra hauling")
}

test "a model or a site is added once, and removed only while nothing uses it" {
  tab = open_setup()
  for (name, answer) in [
    ("   ", "That name is blank"), ("Tern 90", "is added"), ("Tern 90", "already"),
  ] {
    tab.type("New model's name", name)
    tab.type(field("New model", "mass"), "40")
    tab.type(field("New model", "moment"), "700")
    tab.click("Add model")
    expect notice(tab).contains(answer)
  }

  expect tab.value(field("Tern 90", "moment")) == "700"
  tab.click("Remove Tern 90")
  tab.click("Remove Gull Moor")
  expect notice(tab).contains("Gull Moor can't be removed")
  expect tab.texts(css("h3"))
    == ["Kestrel 81", "Osprey 68", "Gull Moor", "Harrow Ridge", "Saltcote Fen"]
}
