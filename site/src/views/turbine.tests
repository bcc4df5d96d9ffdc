import test_tabs { css, open_tab }
import ../reading { in_lane, is_approved, lane, notice, outlook }

with test_tabs

test "a removed turbine's blades can be found again for a new one" {
  tab = open_tab("/")
  tab.click("Open turbine SF-03")
  tab.click("Remove turbine")
  tab.click("Add turbine")
  tab.type("Name", "GM-04")
  tab.type("Blade model", "Osprey 68")
  tab.type("Installation date", "2027-04-02")
  tab.click("Add")
  tab.click("3 blades short: regroup GM-04")
  tab.click("Apply and approve")
  expect lane(tab, "GM-04") == "port: P-207 P-208 P-209" and is_approved(tab, "GM-04")
  expect tab.texts(in_lane("GM-04", "small")) == ["Gull Moor · Osprey 68"]
}

test "moving a date can rescue it, but a turbine that's being built stays at its site" {
  tab = open_tab("/")
  tab.click("Open turbine SF-01")
  tab.type("Installation date", "2027-03-15")
  tab.click("Save")
  expect outlook(tab, "SF-01") == "On time"
  expect tab.texts(css(".lane h3"))[2..6] == ["GM-03", "HR-01", "SF-01", "HR-02"]

  tab.click("Open turbine GM-02")
  tab.type("Site", "Harrow Ridge")
  tab.click("Save")
  expect notice(tab).contains("GM-02 has installed blades")
}

test "a turbine that's at risk can be removed, and a far date shows its year" {
  tab = open_tab("/")
  tab.click("Open turbine GM-03")
  tab.click("Remove turbine")
  expect tab.count(css(".risk")) == 1
  expect tab.texts(in_lane("Spares", ".recall"))
    == ["Recall from Gull Moor", "Recall from Gull Moor"]

  tab.click("Open turbine SF-01")
  tab.type("Installation date", "2072-03-09")
  tab.click("Save")
  expect tab.texts(in_lane("SF-01", "time")) == ["Mar 9, 2072"]
}

test "the dialog says so when another tab removes its turbine, whose blades become spares" {
  (tab, other) = (open_tab("/"), open_tab("/"))
  tab.click("Open turbine SF-03")
  for label in ["Open turbine SF-03", "Remove turbine"] { other.click(label) }
  expect tab.has_text(css("dialog"), "This turbine is no longer on the board.")
  expect lane(tab, "Spares") == "port: K-120 P-207 P-208 P-209; yard: K-119 P-210"
}

test "an empty board needs a model and a site before a turbine" {
  tab = open_tab("/")
  for label in ["Start your own", "Replace", "Add turbine"] { tab.click(label) }
  expect tab.texts(css("dialog .alert")) == ["The board needs a blade model and a site first."]
}
