import test_tabs { BrowserTab, css, open_blank_tab, open_tab }
import ../reading { in_lane, is_approved, lane, notice }

with test_tabs

fn restore(tab: BrowserTab, name: Str, text: Str) {
  tab.add_file(name, "application/json", text.bytes)
  tab.type(css("dialog input[type=file]"), name)
}

fn fill_in(tab: BrowserTab, entries: [(Str, Str)], button: Str) {
  for (label, text) in entries { tab.type(label, text) }
  tab.click(button)
}

test "a board is built up from nothing, to an approved set" {
  tab = open_tab("/")
  tab.click("Start your own")
  tab.click("Replace")
  expect tab.is_visible("No turbines yet")
  tab.click("Enter the blades")
  tab.click("Go to models and sites")
  fill_in(
    tab,
    [("New model's name", "M"), ("Mass tolerance, kg", "5"), ("Moment tolerance, kg·m", "0")],
    "Add model",
  )
  fill_in(
    tab,
    [("New site's name", "Hill"), ("Distance, km", "9"), ("Days to haul", "1")],
    "Add site",
  )
  tab.click("Board")
  expect tab.count(css(".steps .done")) == 1

  tab.click("Enter the blades")
  for mass in ["100", "109", "104", "105"] {
    fill_in(tab, [("Serial", "B{mass}"), ("Mass, kg", mass), ("Static moment, kg·m", "900")], "Add")
  }

  tab.click("Done")
  tab.click("Add the turbines")
  fill_in(tab, [("Name", "T1"), ("Installation date", "2027-03-04")], "Add")
  tab.click("Review T1")
  tab.click("Apply and approve")
  tab.reload()
  expect lane(tab, "T1") == "port: B100 B104 B105" and is_approved(tab, "T1")
  expect tab.texts(in_lane("T1", ".gauge")) == ["5 of 5 kg", "0 of 0 kg·m"]
  expect not tab.is_visible("Start your own")
}

test "a backup is restored in another browser, unless it breaks a rule" {
  tab = open_tab("/")
  tab.click("Approve SF-03")
  tab.click("Backups and new boards")
  tab.click("Download a backup")
  backup = tab.downloads()[0].text()

  other = open_tab("/", browser: "other")
  other.click("Backups and new boards")
  restore(other, "edited.json", backup.replace("21400", "21000"))
  expect notice(other).contains("its sets break the rules")
  restore(other, "backup.json", backup)
  expect not is_approved(other, "SF-03")
  other.click("Replace")
  expect is_approved(other, "SF-03")
}

// The sample, as it was saved when a blade could have only one hold.
const first_backup: Str = embed "first_backup.json"

test "a board or a backup from an earlier version opens with just the holds that it had" {
  tab = open_blank_tab()
  if each(true, false) {
    tab.store(:local, "board", first_backup)
    tab.visit("/")
  } else {
    tab.visit("/")
    tab.click("Start your own")
    tab.click("Replace")
    tab.click("Backups and new boards")
    restore(tab, "backup.json", first_backup)
    tab.click("Replace")
  }

  expect not tab.is_visible("Start your own")
  expect tab.texts(css(".blade.held .serial")) == ["K-109", "P-203"]
  expect tab.texts(css(".flag")) == ["Damaged", "Delayed to Mar 12"]
}

test "replacing the board can be declined, or undone" {
  tab = open_tab("/")
  tab.click("Approve SF-03")
  tab.click("Backups and new boards")
  tab.click("Load the sample")
  tab.click("Cancel")
  expect is_approved(tab, "SF-03")
  tab.click("Load the sample")
  tab.click("Replace")
  expect not is_approved(tab, "SF-03")
  tab.click("Undo")
  expect is_approved(tab, "SF-03")
}
