// Imports, exports and backups, and starting the board afresh.
import browser
import json
import widgets/dialog
import widgets/toasts
import ./commands
import ./navigation
import ./rules/blade_csv
import ./rules/blade_import { BladeImport }
import ./rules/board { Board }
import ./rules/sample { sample_board }
import ./rules/spreadsheet { BadLine }
import ./rules/turbine_import { add_turbines }
import ./state
import ./wording

// A complaint about a file stays up long enough to look for the line that it names.
const complaint_time = 15s

pub action import_blades(file: File) {
  queue if running

  await import_csv(file, text => save_blades(text))
}

pub action import_turbines(file: File) {
  queue if running

  await import_csv(file, text => save_turbines(text))
}

// What to say of a file that has gone in, and the headings that were ignored.
data Report { done: Text, ignored: List<Text> }

// `save` returns none if it saved nothing, and has said why.
fn import_csv(file: File, save: fn(Str) -> Report? fails BadLine) {
  text = await Files.read_text(file) else return complain("That file isn't UTF-8 text.")
  before = copy state.board
  saved = save(text) catch bad_line {
    return complain("Nothing was imported. {wording.bad_line(bad_line)}")
  }

  if saved is some(report) {
    commands.announce(report.done, before, warning: wording.ignored(report.ignored))
  }
}

fn save_blades(text: Str) -> Report? {
  imported = BladeImport(state.board, text)

  // Even a change that does nothing would save the sample as the coordinator's own board.
  if imported.after != imported.before {
    is_saved = commands.save_pending(
      () => state.change(board => imported.apply(edit board)),
      notice_time: complaint_time,
    )
    if not is_saved { return none }
  }

  Report { done: wording.imported(imported), ignored: imported.ignored }
}

fn save_turbines(text: Str) -> Report {
  had = state.board.turbines.size
  ignored = state.change(board => add_turbines(edit board, text))
  added = state.board.turbines.size - had
  Report { done: "Imported {added.with_noun("turbine", "turbines")}.", ignored }
}

pub fn export_blades() {
  Files.download(File([blade_csv.write(state.board)], "blades-{state.today}.csv"))
}

pub fn download_backup() {
  Files.download(File([json.encode(state.board)], "blade-board-{state.today}.json"))
}

pub fn download_unreadable(text: Str) {
  Files.download(File([text], "unreadable-board-{state.today}.txt"))
}

pub action discard_unreadable(text: Text) {
  skip if running

  if await dialog.confirm(
    "Discard the unreadable board?",
    detail: "It can't be brought back, so download it first if you may need it. The board that you're working on stays as it is.",
    accept: "Discard",
    is_destructive: true,
  ) {
    state.discard_unreadable(text)
  }
}

// Reading a Board checks all of its claims, so a backup that was edited can't break a rule.
pub action restore_backup(file: File) {
  queue if running

  text = await Files.read_text(file) else ""
  restored = json.try_decode<Board>(text)
    else return complain("That file isn't a backup of a board, or its sets break the rules.")
  await replace_board("Replace this board with the backup?", restored)
}

pub action start_empty() {
  skip if running

  await replace_board("Replace this board with an empty one?", Board())
}

pub action start_sample() {
  skip if running

  await replace_board("Replace this board with the sample?", sample_board(state.today))
}

fn replace_board(question: Str, next: Board) {
  detail = "Download a backup first if you may need this board. Undo can bring it back, but goes back only {state.undo_steps} steps, counting this one. Undo also ends when the board is changed in another tab, or this page is closed or reloaded."
  if not await dialog.confirm(question, detail: detail, accept: "Replace", is_destructive: true) {
    return
  }

  state.start_over(next)
  navigation.show(:board)
}

fn complain(problem: Str) { toasts.show(problem, kind: :error, duration: complaint_time) }
