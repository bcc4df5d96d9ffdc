import ./fixtures { add_set, add_spare, day, empty_yard, serials_of }
import ./pending { OutOfDate }

// A has a damaged blade at its tower, B is in the yard, and S is a spare.
fn one_damaged(spare_mass: Int) -> Board {
  var board = empty_yard()
  {
    add_set(edit board, "A", [100, 100, 100], due: 4, stage: :tower)
    add_set(edit board, "B", [100, 110, 110], due: 9, site: "Near")
    add_spare(edit board, "S", spare_mass)
    board.set_damaged("A3", true)
  } catch e {
    panic("{e}")
  }

  board
}

const borrow: List<Swap> = [Swap { serial: "A3", to: none }, Swap { serial: "B1", to: "A" }]
const chain: List<Swap> = borrow + [Swap { serial: "S", to: "B" }]

test "a chain that refills every set rescues the date and keeps the approvals" {
  var board = one_damaged(120)
  proposal = Proposal(board, chain)
  expect proposal.left_incomplete.is_empty()
  expect proposal.hauls().map(haul => haul.extra_km) == [200, 0, 0]
  expect proposal.effects(day(0)).map(it => (it.was.outlook, it.now.outlook))
    == [(:damaged, :on_time(1)), (:on_time(8), :on_time(8))]

  proposal.apply(edit board)
  expect (serials_of(board, "A"), serials_of(board, "B")) == ("A1 A2 B1", "B2 B3 S")
  expect board.is_approved("A") and board.is_approved("B")
}

test "a set that's left with two blades is named" {
  proposal = Proposal(one_damaged(120), borrow)
  expect proposal.left_incomplete == ["B"]
  expect proposal.effects(day(0)).map(it => (it.is_rescue(), it.was.outlook, it.now.outlook))
    == [(true, :damaged, :on_time(1)), (false, :on_time(8), :short(1))]
  expect not proposal.after.is_approved("B")
}

test "a set that's refilled with a blade that doesn't match is named too" {
  expect Proposal(one_damaged(121), chain).left_incomplete == ["B"]
}

test "a proposal can't take an installed blade" {
  var board = one_damaged(120)
  board.move_to("B1", :installed)
  expect Proposal(board, chain) fails :installed("B1")
}

test "a proposal can't give a set a damaged blade, though it can give it a delayed one" {
  var board = one_damaged(120)
  board.set_delay("S", day(2))
  expect Proposal(board, chain).left_incomplete.is_empty()
  board.set_damaged("S", true)
  expect Proposal(board, chain) fails Damaged { serial: "S" }
}

test "a proposal isn't applied twice, or to a board that has changed" {
  var board = one_damaged(120)
  proposal = Proposal(board, chain)
  var changed = copy board
  changed.move_to("B1", :installed)
  expect proposal.apply(edit changed) fails OutOfDate {}
  proposal.apply(edit board)
  expect proposal.apply(edit board) fails OutOfDate {}
}

test "a proposal can't list a blade twice, since only one of those swaps could be made" {
  board = one_damaged(120)
  twice =
    each(borrow + [Swap { serial: "B1", to: none }], [Swap { serial: "B1", to: "B" }] + borrow)
  expect Proposal(board, twice) fails ListedTwice { serial: "B1" }
}
