// Saved boards that can't be read. Each is kept, just as it was saved, until it's discarded.
import json
import storage
import ./rules/board { Board }

const board_key = "board"

// The board's slot copies text that it can't read to this key, before it saves over it.
const copy_key = "board.unread"

pub var texts = find_texts()

live other_tabs = storage.watch(board_key, on.outside_change: @texts = find_texts())

fn find_texts() -> List<Text> {
  var found = Set.of(copy_keys().filter_map(key => Storage.get(:local, key)))
  if Storage.get(:local, board_key) is some(text) and json.try_decode<Board>(text) is none {
    found.add(text)
  }

  found.keys()
}

fn copy_keys() -> List<Text> {
  Storage.keys(:local).filter(key => key.starts_with(copy_key))
}

// The slot that the board is saved in. Each way to write to it first protects any unreadable board.
pub helper board_slot(default: Board, on.outside_change) {
  live slot = storage.slot(board_key, default, on.outside_change: on.outside_change())

  pub live value = @slot.value
  pub live is_default = @slot.found is none

  // The board that's showing, if it has been changed but unreadable text is still in its place.
  pub live unsaved: Board? = if @slot.is_unreadable { @slot.found } else { none }

  pub fn change<R: Owned, E>(make_change: pure fn(edit Board) -> R fails E) -> R fails E {
    protect()
    @slot.change(make_change)
  }

  pub fn set(board: Board) {
    protect()
    @slot.set(board)
  }
}

// The slot keeps only one copy, so before a save, any that it has moves to a key of its own.
fn protect() {
  text = Storage.get(:local, copy_key) else return
  var number = 1
  while Storage.get(:local, "{copy_key}.{number}") is not none { number += 1 }
  if Storage.set(:local, "{copy_key}.{number}", text) { _ = Storage.set(:local, copy_key, none) }
}

pub fn erase(text: Str) {
  for key in copy_keys() + [board_key] {
    if Storage.get(:local, key) == text { _ = Storage.set(:local, key, none) }
  }

  @texts = find_texts()
}
