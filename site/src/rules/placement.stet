// What dropping a blade somewhere on the board would do, so that the page can ask first.
import ./blades { Name, Stage }
import ./board { Board, Refusal, keeps_installed, takes_no_shortcut }
import ./proposal { OutOfDate }

pub type Placement {
  pub readonly before: Board,
  pub readonly after: Board,
  // The complete set that the blade would be taken from, if there is one.
  pub readonly breaks: List<Name>,
  pub readonly installs_on: Name?,
}
  claim keeps_installed(@before, @after)
  claim takes_no_shortcut(@before, @after)
  claim every name: Name {
    if @before.is_complete(name) { @after.is_complete(name) or @breaks.has(name) }
  }

// With no set, the blade becomes a spare.
pub fn Placement.new(before: Board, serial: Name, set: Name?, stage: Stage) -> Placement {
  blade = before.blades.get(serial) else fail Refusal.unknown(serial)
  var after = copy before
  if set is some(name) { after.assign(serial, name) } else { after.unassign(serial) }

  // A blade that only changes its set is still where it was, even if that's another set's site.
  if stage != blade.stage { after.move_to(serial, stage) }

  breaks =
    before.turbines.keys().filter(name => before.is_complete(name) and not after.is_complete(name))
  installs_on = if stage == :installed and not blade.is_installed() { set } else { none }
  Placement { before, after, breaks, installs_on }
}

pub fn Placement.apply(self, edit board: Board) {
  claim keeps_installed(old board, board)
  claim succeeds == (old board == @before)
  claim if succeeds { board == @after } else { identical(board, old board) }

  if board != @before { fail OutOfDate {} }
  board = @after
}
