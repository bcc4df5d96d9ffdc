import test_tabs { BrowserTab, css, open_tab }
import ../reading { in_lane, is_approved, lane, notice, outlook }

with test_tabs

test "holding a blade for damage goes straight to the regrouping, with its trip back" {
  tab = open_tab("/")
  tab.click("Open K-110")
  tab.click("Hold for damage")
  expect tab.is_visible("Due Mar 12 at Harrow Ridge. K-110 is damaged.")
  expect tab.texts(css(".move strong")) == ["K-110", "K-120"]
  expect tab.texts(css(".total strong")) == ["118 km"]
}

test "a delay that the date can absorb opens nothing, and a release ends a hold" {
  tab = open_tab("/")
  tab.click("Open K-112")
  tab.click("Hold for delay")
  expect tab.is_disabled("Undo")
  tab.type("Can travel from", "2027-03-09")
  tab.click("Hold for delay")
  expect outlook(tab, "HR-01") == "On time" and not tab.is_visible("Regroup for HR-01")
  tab.type("Can travel from", "2027-03-10")
  tab.click("Hold for delay")
  expect outlook(tab, "HR-01") == "1 day late" and tab.is_visible("Regroup for HR-01")

  tab.click("Not now")
  tab.click("Open K-112")
  tab.click("Release the delay")
  expect outlook(tab, "HR-01") == "On time" and tab.texts(in_lane("HR-01", ".flag")).is_empty()
}

test "when no blade matches, the page says so" {
  tab = open_tab("/")
  tab.click("Open K-105")
  tab.click("Hold for damage")
  expect tab.has_text(
    css("dialog"),
    "No chain of up to 4 swaps helps. No trade of whole sets helps.",
  )
  tab.click("Close")
  expect tab.is_visible("No short chain of swaps helps.")
}

test "a measurement that unbalances a set withdraws its approval, and says so" {
  set_time_limit(120s)
  tab = open_tab("/")
  tab.click("Open K-112")
  tab.type("Mass, kg", "0")
  tab.click("Save")
  expect tab.is_disabled("Undo")
  tab.type("Mass, kg", "21500")
  tab.click("Save")
  expect is_approved(tab, "HR-01")
  tab.type("Mass, kg", "21501")
  tab.click("Save")
  expect notice(tab).contains("That withdraws the approval of HR-01.")
  expect outlook(tab, "HR-01") == "Out of balance" and not is_approved(tab, "HR-01")
}

test "a blade is moved without dragging, and an installed one has no controls" {
  tab = open_tab("/")
  tab.press_in("Open K-105", "enter")
  tab.type("Stage", "Installed")
  tab.click("Move")
  expect tab.is_visible("Remove blade")
  tab.click("Mark as installed")
  expect lane(tab, "GM-02") == "tower: K-106; installed: K-104 K-105"
  expect tab.count(css("dialog form")) == 0 and not tab.is_visible("Remove blade")
}

test "removing a blade says which set that breaks" {
  tab = open_tab("/")
  tab.click("Open K-112")
  tab.click("Remove blade")
  expect notice(tab)
    .contains("K-112 is removed. That withdraws the approval of HR-01. HR-01 is left incomplete.")
  expect lane(tab, "HR-01") == "road: K-110 K-111"
}

test "removing a blade names its set if that was complete, approved or not" {
  tab = open_tab("/")
  for (serial, words) in [
    ("P-207", "P-207 is removed. SF-03 is left incomplete."),
    ("P-208", "P-208 is removed."),
    ("P-210", "P-210 is removed."),
  ] {
    tab.click("Open {serial}")
    tab.click("Remove blade")
    expect notice(tab) == words
  }
}

test "a delayed blade is still delayed after it's held for damage and released" {
  tab = open_tab("/")
  tab.click("Open P-203")
  tab.click("Hold for damage")
  tab.click("Not now")
  tab.click("Open P-203")
  tab.click("Release the damage")
  expect outlook(tab, "SF-01") == "6 days late"
}

// Holds the delayed P-203 for damage too, which opens the options for SF-01.
fn hold_for_both() -> BrowserTab {
  tab = open_tab("/")
  tab.click("Open P-203")
  tab.click("Hold for damage")
  tab
}

const both_holds: List<Text> = ["Damaged", "Delayed to Mar 12"]

test "both holds are shown wherever one would be, also after a reload" {
  tab = hold_for_both()
  expect tab.texts(css(".chain small"))[0] == "Damaged. Delayed to Mar 12. Still at the port."
  expect tab.texts(css(".move span"))[0] == "SF-01 → Spares"
  tab.reload()
  expect tab.texts(in_lane("SF-01", ".flag")) == both_holds
  expect outlook(tab, "SF-01") == "Damaged blade"
  expect tab.count(css("[data-tower=SF-01] .damaged.delayed")) == 1
  expect tab.is_visible("1 turbine installed · 2 blades on hold")
  tab.click("Blades")
  expect tab.is_visible("Damaged · Delayed to Mar 12")
  tab.click("P-203")
  expect tab.texts(css("dialog .held strong")) == both_holds
}

test "a damaged blade is still damaged once its delay is released" {
  tab = hold_for_both()
  tab.click("Not now")
  tab.click("Open P-203")
  tab.click("Release the delay")
  expect outlook(tab, "SF-01") == "Damaged blade"
  expect tab.texts(in_lane("SF-01", ".flag")) == ["Damaged"]
}

test "a damaged blade can be held for delay, which counts once the damage is released" {
  tab = open_tab("/")
  tab.click("Open K-109")
  tab.type("Can travel from", "2027-03-08")
  tab.click("Hold for delay")
  expect outlook(tab, "GM-03") == "Damaged blade"
  tab.click("Not now")
  tab.click("Open K-109")
  tab.click("Release the damage")
  expect outlook(tab, "GM-03") == "4 days late"
}

test "the dialog says so when another tab removes its blade" {
  (tab, other) = (open_tab("/"), open_tab("/"))
  tab.click("Open K-119")
  for label in ["Open K-119", "Remove blade"] { other.click(label) }
  expect tab.has_text(css("dialog"), "This blade is no longer on the board.")
  tab.press("escape")
  expect tab.count(css("dialog")) == 0
}
