import test_tabs { css, open_tab }
import ../reading { in_lane, is_approved, lane, outlook }

with test_tabs

test "each blade is in its turbine's lane, under its stage" {
  tab = open_tab("/")
  expect tab.texts(css(".lane time"))[..4] == ["Feb 26", "Mar 2", "Mar 6", "Mar 9"]
  expect lane(tab, "GM-02") == "tower: K-105 K-106; installed: K-104"
  expect lane(tab, "GM-03") == "yard: K-109; road: K-108; tower: K-107"
  expect lane(tab, "Spares") == "port: K-120; yard: K-119 P-210"
  expect tab.texts(css(".stage-heading .count")) == ["8", "12", "3", "3", "4"]
}

test "a lane shows its outlook, its holds and how much of the tolerance it uses" {
  tab = open_tab("/")

  // P-203 leaves the port on day 11, and takes three days to reach a tower that's due on day 8.
  expect ["GM-01", "GM-02", "GM-03", "SF-01"].map(name => outlook(tab, name))
    == ["Installed", "On time", "Damaged blade", "6 days late"]
  expect tab.texts(css(".blade .flag")) == ["Damaged", "Delayed to Mar 12"]
  expect tab.texts(in_lane("GM-03", ".gauge")) == ["25 of 60 kg", "800 of 1,200 kg·m"]
  expect tab.attribute(in_lane("GM-03", ".gauge:first-child .track span"), "style")?.contains("41%")
    == true
  expect is_approved(tab, "GM-03") and not is_approved(tab, "SF-03")
}
