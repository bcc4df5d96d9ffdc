// A second, narrower check of the search. every_chain.tests is the authority on what a chain is.
//
// The model here knows only the plain chains that replace one blade, A1, so the first option has to
// be at least as good as its best, and may be better. What this file adds is its boards, which Stet
// generates part by part, so that they lean toward ties and a failure is shrunk. It also checks
// what each option leaves behind.
import ./blades { Name, Stage }
import ./board { Board }
import ./fixtures {
  Offset, Step, YardSet, add_set, add_spare, board_needing_two, day, empty_yard, target_of,
}
import ./proposal { Proposal, Swap }
import ./ranking { disruption }
import ./search { find_regroupings }

type Trouble = no_trouble | delay | damage
data DrawnBlade { offset: Step, stage: Stage, trouble: Trouble }
data DrawnSet { offset: Offset, blades: [DrawnBlade; 3], due: Offset, is_near: Bool }

fn add_drawn(edit board: Board, name: Name, set: DrawnSet, is_target: Bool) {
  masses = set.blades.map(blade => 100 + 4 * set.offset + 5 * blade.offset)
  add_set(
    edit board,
    name,
    masses,
    due: 2 + 2 * set.due,
    site: if set.is_near { "Near" } else { "Far" },
  )
  for index, blade in set.blades {
    serial: Name = "{name}{index + 1}"
    if is_target and index == 0 {
      board.move_to(serial, if blade.stage == :installed { :yard } else { blade.stage })
      if blade.trouble == :delay {
        board.set_delay(serial, day(6))
      } else {
        board.set_damaged(serial, true)
      }

      continue
    }

    board.move_to(serial, blade.stage)
    if blade.trouble == :delay and blade.stage == :port { board.set_delay(serial, day(3)) }
    if blade.trouble == :damage and blade.stage == :road { board.set_damaged(serial, true) }
  }
}

// A1 is always held.
fn drawn_board(sets: [DrawnSet; 4], spares: [Offset; 2]) -> Board {
  var board = empty_yard()
  for index, name in ["A", "B", "C", "D"] { add_drawn(edit board, name, sets[index], index == 0) }
  for index, offset in spares { add_spare(edit board, "S{index}", 100 + 6 * offset) }
  board
}

// Every way to fill the gap in `name` with one blade, and then the gap that leaves, and so on.
fn chains_replacing_a1(board: Board, name: Name, so_far: List<Swap>) -> List<List<Swap>> {
  var chains = List<List<Swap>>()
  for serial, blade in board.blades {
    if blade.is_installed() or blade.is_damaged() { continue }
    swaps = so_far + [Swap { serial, to: name }]
    if serial == "A1" {
      if name != "A" { chains.push(swaps) }
    } else if board.set_of(serial) is some(home) {
      if not swaps.any(swap => swap.to == home) {
        chains += chains_replacing_a1(board, home, swaps)
      }
    } else {
      chains.push(swaps + [Swap { serial: "A1", to: none }])
    }
  }

  chains
}

test "no plain chain that replaces A1 is less disruptive than the first option" (
  sets: [DrawnSet; 4],
  spares: [Offset; 2],
) {
  set_time_limit(120s)
  board = drawn_board(sets, spares)
  chains = chains_replacing_a1(board, "A", [])
  least = chains.filter_map(swaps => disruption(Proposal(board, swaps))).min() else return
  options = find_regroupings(board, target_of(board), day(0)).options
  expect options.size > 0
  expect disruption(options[0]) is some(found) and found <= least
}

test "every option mends the set, and hides no harm" (sets: [DrawnSet; 4], spares: [Offset; 2]) {
  set_time_limit(120s)
  board = drawn_board(sets, spares)
  for option in find_regroupings(board, target_of(board), day(0)).options {
    expect target_of(option.after).is_approved
    expect not option.after.blades_of(target_of(option.after)).any(blade => blade.is_damaged())
    for haul in option.hauls() {
      expect haul.from?.name != haul.to?.name
      expect haul.to is none or not haul.blade.is_damaged()
    }

    for name, turbine in option.after.turbines {
      expect option.left_incomplete.has(name) == (turbine.serials.size < 3)
      expect turbine.is_approved == (turbine.serials.size == 3)
    }
  }
}

test "options are in the README's order, and using an idle spare doesn't beat the first" (
  sets: [YardSet; 3],
  spare: Offset,
) {
  set_time_limit(120s)
  board = board_needing_two(sets, spare)
  options = find_regroupings(board, target_of(board), day(0)).options
  ranks = options.map(option => disruption(option) else panic("an option has to help A"))
  expect ranks == ranks.sorted()

  for option in options {
    if option.swaps.any(swap => swap.serial == "S") { continue }
    for index, swap in option.swaps {
      if swap.to is none { continue }
      var swaps = copy option.swaps
      swaps[index].serial = "S"
      other = Proposal(board, swaps) catch :set_full(_) { continue }
      if disruption(other) is some(rank) { expect ranks[0] <= rank }
    }
  }
}
