// Helpers that work the page and read the board back from it. Its clock starts on March 1, 2027.
import json
import test_tabs { BrowserTab, css, open_blank_tab }
import ./rules/blades { Stage }
import ./rules/board { Board }
import ./rules/fixtures { day }
import ./rules/sample { sample_board }

// Opens the page in a browser that has this text where the board is saved.
pub fn open_with_saved(text: Str) -> BrowserTab {
  tab = open_blank_tab()
  tab.store(:local, "board", text)
  tab.visit("/")
  tab
}

pub fn open_board(board: Board) -> BrowserTab { open_with_saved(json.encode(board)) }

pub fn saved_board(tab: BrowserTab) -> Board {
  json.try_decode<Board>(tab.stored(:local, "board") else "") else panic("a board is saved")
}

pub fn in_lane(name: Str, selector: Str) -> Text { css("[data-lane='{name}'] {selector}") }

// A lane's blades by stage, such as "yard: K-109; road: K-107 K-108".
pub fn lane(tab: BrowserTab, name: Str) -> Text {
  cells = Stage.all.filter_map(stage => {
    serials = tab.texts(in_lane(name, "[data-stage={stage.name}] .serial"))
    if serials.is_empty() { none } else { "{stage.name}: {serials.join(" ")}" }
  })

  cells.join("; ")
}

pub fn outlook(tab: BrowserTab, name: Str) -> Text { tab.texts(in_lane(name, ".outlook")).join("") }

pub fn is_approved(tab: BrowserTab, name: Str) -> Bool {
  tab.count(in_lane(name, ".approval")) == 1
}

pub fn card(serial: Str) -> Text { css("[data-blade='{serial}']") }

pub fn cell(name: Str, stage: Stage) -> Text { in_lane(name, "[data-stage={stage.name}] ul") }

// The newest toast, without the button that closes it.
pub fn notice(tab: BrowserTab) -> Text {
  (tab.texts(css(".toast")).first() else "").replace(" ×", "")
}

pub fn move_date(tab: BrowserTab, turbine: Str, date: Str) {
  tab.click("Open turbine {turbine}")
  tab.type("Installation date", date)
  tab.click("Save")
}

// The Board screen and the Blades screen each have one file to choose.
pub fn import_file(tab: BrowserTab, name: Str, content: [u8]) {
  tab.add_file(name, "text/csv", content)
  tab.type(css("main input[type=file]"), name)
}

// The dialog for backups has to be open.
pub fn restore(tab: BrowserTab, name: Str, text: Str) {
  tab.add_file(name, "application/json", text.bytes)
  tab.type(css("dialog input[type=file]"), name)
}

pub fn fill_in(tab: BrowserTab, entries: [(Str, Str)], button: Str) {
  for (label, text) in entries { tab.type(label, text) }
  tab.click(button)
}

// The screen for models and sites has to be showing.
pub fn add_site(tab: BrowserTab, name: Str) {
  for field in ["km", "days"] { tab.type(css("[aria-label='New site'] [name={field}]"), "1") }
  fill_in(tab, [("New site's name", name)], "Add site")
}

pub fn install(tab: BrowserTab, serial: Str) {
  tab.click("Open {serial}")
  tab.type("Stage", "Installed")
  tab.click("Move")
  tab.click("Mark as installed")
  tab.click("Close")
}

// Saves the sample without K-120, as another tab might while this one is frozen and doesn't hear.
pub fn change_unheard(tab: BrowserTab) -> Board {
  var board = sample_board(day(0))
  board.remove_blade("K-120")
  tab.store(:local, "board", json.encode(board), is_heard: false)
  board
}
