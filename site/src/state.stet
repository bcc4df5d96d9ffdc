// The one board that the page shows, which is saved in the browser.
import locale
import time
import extra/undo
import ./rules/board { Board, may_follow }
import ./rules/pending { OutOfDate }
import ./rules/sample { sample_board }
import ./rules/schedule { Lane }
import ./unreadable

pub var today = local_today()

// This stands in until the first change is saved.
var first_board = sample_board(local_today())

pub const undo_steps = 100

var history = undo.History<Board>.new(max_steps: undo_steps)

// Undo would erase what another tab has done, so that tab's change ends the history.
live store = unreadable.board_slot(@first_board, on.outside_change: @history.clear())

pub live board = @store.value
pub live lanes = schedule.lanes(@board, @today)
pub live spares = schedule.spares(@board)
pub live is_sample = @store.is_default
pub live can_undo = @history.can_undo()
pub live can_redo = @history.can_redo()

pub fn lane_of(name: Str) -> Lane? { @lanes.first_where(lane => lane.turbine.name == name) }

// Makes a change as one step for Undo, and returns its result. If any of it fails, none is kept.
// Each caller has to prove that its change keeps the rules, because of the `require` in `advance`.
pub fn change<R: Owned, E>(make_change: pure fn(edit Board) -> R fails E) -> R {
  (before, answer) = @store.change(saved => {
    var changed = copy saved
    made = make_change(edit changed)
    (advance(edit saved, changed), made)
  })

  if before != @board { @history.record(before) }
  answer
}

fn advance(edit saved: Board, take changed: Board) -> Board {
  proved require may_follow(saved, changed)

  replace(edit saved, changed)
}

// Puts another board in this one's place, as one step for Undo. The rules for changes don't apply.
pub fn start_over(next: Board) {
  before = @store.change(saved => replace(edit saved, next))
  if before != @board { @history.record(before) }
}

pub type Direction = undo | redo

// What Undo or Redo would do, so that the page can ask first. It's like a pending change, but the
// rules for changes don't apply to it.
pub type Step { direction: Direction, pub readonly before: Board, pub readonly after: Board }

pub fn next_step(direction: Direction) -> Step? {
  var trial = copy @history, after = copy @board
  if not retrace(edit trial, direction, edit after) { return none }
  Step { direction, before: @board, after }
}

// Fails, and does nothing, if the board has changed since the step was worked out.
pub fn take_step(step: Step) {
  is_taken = @store.change(saved => {
    is_current = saved == step.before
    if is_current { saved = step.after }
    is_current
  })

  if not is_taken { fail OutOfDate {} }
  var shown = copy step.before
  _ = retrace(edit @history, step.direction, edit shown)
}

fn retrace(edit steps: undo.History<Board>, direction: Direction, edit shown: Board) -> Bool {
  match direction {
    :undo => steps.undo(edit shown)
    :redo => steps.redo(edit shown)
  }
}

// The unreadable text may be where the board should be, and then the one that's showing is saved.
pub fn discard_unreadable(text: Str) {
  unsaved = @store.unsaved
  unreadable.erase(text)
  if unsaved is some(shown) { @store.set(shown) }
}

// A board may be left open overnight.
task follow_calendar {
  loop {
    await sleep(1m)
    date = local_today()
    if date != @today { @today = date }
  }
}

fn local_today() -> time.Date {
  locale.local_date(Clock.now()) else panic("the clock is within the calendar")
}
