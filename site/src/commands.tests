// The question before installing, changes that are out of date, and Undo and Redo.
import test_tabs { BrowserTab, css, open_tab, wait }
import ./reading { change_unheard, install, is_approved, lane, notice, saved_board }

with test_tabs

// The question that installing this blade brings up.
fn question_for(tab: BrowserTab, serial: Str) -> Text {
  tab.click("Open {serial}")
  tab.type("Stage", "Installed")
  tab.click("Move")
  tab.texts(css("dialog")).first_where(text => text.starts_with("Mark {serial}")) else ""
}

test "the question before installing names the set's damaged blade, which doesn't stop it" {
  tab = open_tab("/")
  expect question_for(tab, "K-107")
    .contains("K-109 is damaged, and its replacement will have to match what's installed.")
  tab.click("Mark as installed")
  expect lane(tab, "GM-03") == "yard: K-109; road: K-108; installed: K-107"
}

test "the question names every damaged blade of that set, and no other" {
  tab = open_tab("/")
  plain = question_for(tab, "K-105")
  expect plain.contains("An installed blade can't be moved") and not plain.contains("damage")
  for label in ["Cancel", "Close", "Open K-108", "Hold for damage", "Not now"] { tab.click(label) }
  expect question_for(tab, "K-107").contains(
    "K-108 and K-109 are damaged, and their replacements will have to match what's installed."
  )
}

test "no option, move, match or Undo is applied over a change that the tab didn't hear of" {
  set_time_limit(120s)
  tab = open_tab("/")
  tab.click("Open P-207")
  tab.type("Set", "Spares")
  for label in ["Move", "Take it out", "Close"] { tab.click(label) }
  (opener, button) = each(
    (some("Review GM-03"), "Apply and approve"),
    (some("Open K-112"), "Move"),
    (some("Match spares"), "Apply and approve"),
    (none, "Undo"),
  )

  if opener is some(label) { tab.click(label) }
  if button == "Move" { tab.type("Stage", "On the road") }
  newer = change_unheard(tab)
  tab.click(button)
  expect notice(tab).starts_with("The board changed in the meantime") and saved_board(tab) == newer
  wait(6s)
  expect notice(tab) == ""
}

test "one Undo too many asks before it takes an installed blade down" {
  tab = open_tab("/")
  install(tab, "K-105")
  tab.click("Approve SF-03")
  for _ in 0..2 { tab.press("ctrl+z") }
  expect not is_approved(tab, "SF-03")
  expect lane(tab, "GM-02") == "tower: K-106; installed: K-104 K-105"
  expect tab.has_text(css("dialog"), "Undo the installation of K-105?")
  tab.click("Cancel")
  expect lane(tab, "GM-02") == "tower: K-106; installed: K-104 K-105"
  expect not tab.is_disabled("Redo")

  tab.click("Undo")
  tab.click("Undo it")
  expect lane(tab, "GM-02") == "tower: K-105 K-106; installed: K-104"
  tab.click("Redo")
  expect lane(tab, "GM-02") == "tower: K-106; installed: K-104 K-105"
}

test "a yes to Undo does nothing once another tab has changed the board" {
  (tab, other) = (open_tab("/"), open_tab("/"))
  install(tab, "K-105")
  tab.click("Undo")
  install(other, "K-106")
  tab.click("Undo it")
  expect notice(tab).contains("The board changed in the meantime")
  expect lane(tab, "GM-02") == "installed: K-104 K-105 K-106"
}

test "Redo asks too, before it replaces a board that has installed blades" {
  tab = open_tab("/")
  tab.click("Start your own")
  tab.click("Replace")
  tab.click("Undo")
  tab.click("Redo")
  expect tab.has_text(css("dialog"), "Redo a change that takes down 4 blades?")
  tab.click("Redo it")
  expect tab.is_visible("No turbines yet")
}

test "Undo still works while the browser has no room to save" {
  tab = open_tab("/")
  tab.set_storage_full(true)
  tab.click("Approve SF-03")
  expect is_approved(tab, "SF-03") and tab.has_text(css("[role=alert]"), "couldn't be saved")
  tab.click("Undo")
  expect not is_approved(tab, "SF-03")
}
