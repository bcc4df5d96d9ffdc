import test_tabs { BrowserTab, css, open_tab }
import ../reading { install }

with test_tabs

fn rotor(tab: BrowserTab, name: Str) -> List<Int> {
  ["fitted", "coming", "delayed", "damaged", "missing"].map(
    look => tab.count(css("[data-tower={name}] .{look}"))
  )
}

test "each rotor shows the state of its three blades" {
  tab = open_tab("/")
  expect tab.texts(css(".plate"))[..3] == ["GM-01 Feb 26", "GM-02 Mar 2", "GM-03 Mar 6"]
  expect rotor(tab, "GM-02") == [1, 2, 0, 0, 0]
  expect rotor(tab, "GM-03") == [0, 2, 0, 1, 0]
  expect rotor(tab, "SF-01") == [0, 2, 1, 0, 0]
  expect tab.count(css(".turning")) == 1 and tab.count(css("[data-tower=GM-01] .turning")) == 1

  tab.click("Open K-112")
  tab.click("Remove blade")
  expect rotor(tab, "HR-01") == [0, 2, 0, 0, 1]
}

test "the headline counts the dates that are still to come" {
  tab = open_tab("/")
  expect tab.is_visible("2 of 8 dates at risk")
  expect tab.is_visible("1 turbine installed · 2 blades on hold")
  tab.click("GM-03, Mar 6: Damaged blade")
  tab.click("Apply and approve")
  expect tab.is_visible("1 of 8 dates at risk")
  tab.click("SF-01, Mar 9: 6 days late")
  tab.click("Apply and approve")
  expect tab.is_visible("Every date is on track")
}

test "the headline says when every rotor is up" {
  tab = open_tab("/")
  for name in ["GM-03", "SF-01", "HR-01", "HR-02", "SF-02", "HR-03", "SF-03"] {
    for label in ["Open turbine {name}", "Remove turbine"] { tab.click(label) }
  }

  expect tab.texts(css(".summary h2")) == ["Every date is on track"]
  for serial in ["K-105", "K-106"] { install(tab, serial) }
  expect tab.texts(css(".summary h2")) == ["Every rotor is up"]
  expect tab.texts(css(".summary p")) == ["2 turbines installed · 2 blades on hold"]
}
