// Reading the files that the coordinator chooses, and offering others to download.
import browser
import widgets/toasts
import ./rules/manifest
import ./state
import ./wording

pub action import_blades(file: File) {
  queue if running

  text = await Files.read_text(file) else return complain("That file isn't UTF-8 text.")
  before = state.board.blades.size
  state.change(board => manifest.add_blades(edit board, text)) catch bad_line {
    return complain("Nothing was imported. {wording.bad_line(bad_line)}")
  }

  toasts.show("Imported {(state.board.blades.size - before).with_noun("blade", "blades")}.", kind: :success)
}

pub fn export_blades() {
  Files.download(File([manifest.write(state.board)], "blades-{state.today}.csv"))
}

fn complain(problem: Str) { toasts.show(problem, kind: :error, duration: 15s) }
