// A pending change is worked out first, so that the page can look it over, show it or ask about it,
// and is applied later. There are four kinds: a Proposal of swaps, the Placement of a blade, a
// Match of spares and a BladeImport.
//
// Each holds the board `before` and the board `after`, and its type claims how they may differ.
// Only its own file can make one, and it does so by the board's own methods. Applying it works
// nothing out again, and only puts `after` in the place of `before`. So what's saved is just what
// was shown, and nothing is saved if the board has changed meanwhile, as by another tab.
import ./blades { Name }
import ./board { Board, installs_only_approved, keeps_installed, may_follow }

// The board has changed since the change was worked out.
pub data OutOfDate {}

pub fn apply(edit board: Board, before: Board, after: Board) {
  proved require may_follow(before, after)
  claim may_follow(old board, board)
  claim succeeds == (old board == before)
  claim if succeeds { board == after } else { identical(board, old board) }

  if board != before { fail OutOfDate {} }

  // Equal boards may list their records in different orders, which the rules don't depend on.
  prove every name: Name { board.turbines.get(name) == before.turbines.get(name) }
  prove every serial: Name { board.blades.get(serial) == before.blades.get(serial) }
  prove keeps_installed(board, after)
  prove installs_only_approved(board, after)
  board = after
}
