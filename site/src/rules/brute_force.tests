// Compares the search with trying every chain, on generated boards.
import ./blades { Name, Stage }
import ./board { Board }
import ./fixtures {
  Offset, Step, YardSet, add_set, add_spare, board_needing_two, day, empty_yard, target_of,
}
import ./proposal { Proposal, Swap }
import ./search { find_regroupings }

type Trouble = no_trouble | delay | damage
data DrawnBlade { offset: Step, stage: Stage, trouble: Trouble }
data DrawnSet { offset: Offset, blades: [DrawnBlade; 3], due: Offset, is_near: Bool }

fn add_drawn(edit board: Board, name: Name, set: DrawnSet, is_target: Bool) {
  masses = set.blades.map(blade => 100 + 4 * set.offset + 5 * blade.offset)
  add_set(
    edit board,
    name,
    masses,
    due: 2 + 2 * set.due,
    site: if set.is_near { "Near" } else { "Far" },
  )
  for index, blade in set.blades {
    serial: Name = "{name}{index + 1}"
    if is_target and index == 0 {
      board.move_to(serial, if blade.stage == :installed { :yard } else { blade.stage })
      if blade.trouble == :delay {
        board.set_delay(serial, day(6))
      } else {
        board.set_damaged(serial, true)
      }

      continue
    }

    board.move_to(serial, blade.stage)
    if blade.trouble == :delay and blade.stage == :port { board.set_delay(serial, day(3)) }
    if blade.trouble == :damage and blade.stage == :road { board.set_damaged(serial, true) }
  }
}

// A1 is always held.
fn drawn_board(sets: [DrawnSet; 4], spares: [Offset; 2]) -> Board {
  var board = empty_yard()
  for index, name in ["A", "B", "C", "D"] { add_drawn(edit board, name, sets[index], index == 0) }
  for index, offset in spares { add_spare(edit board, "S{index}", 100 + 6 * offset) }
  board
}

// Every way to fill the gap in `name` with one blade, and then the gap that leaves, and so on.
fn all_chains(board: Board, name: Name, so_far: List<Swap>) -> List<List<Swap>> {
  var chains = List<List<Swap>>()
  for serial, blade in board.blades {
    if blade.is_installed() or blade.is_damaged() { continue }
    swaps = so_far + [Swap { serial, to: name }]
    if serial == "A1" {
      if name != "A" { chains.push(swaps) }
    } else if board.set_of(serial) is some(home) {
      if not swaps.any(swap => swap.to == home) { chains += all_chains(board, home, swaps) }
    } else {
      chains.push(swaps + [Swap { serial: "A1", to: none }])
    }
  }

  chains
}

// The README's order of preference, read from what the coordinator is shown. It's none for a
// proposal that gives a set a blade that doesn't match, or doesn't help A.
pub fn disruption(option: Proposal) -> List<Int>? {
  var dates_missed = 0, days_late = 0, due_later = 0, due_after_short = 0
  turbines = option.after.turbines.values()
  if turbines.any(it => it.serials.size == 3 and option.left_incomplete.has(it.name)) {
    return none
  }

  for haul in option.hauls() {
    to = haul.to else continue
    tolerance = option.after.tolerance_of(to)
    if not option.after.blades_of(to).all(it => tolerance.allows(it.balance, haul.blade.balance)) {
      return none
    }
  }

  for effect in option.effects(day(0)) {
    if effect.turbine.name != "A" {
      later = turbines.count(other => other.install_on > effect.turbine.install_on)
      due_later += later
      if option.left_incomplete.has(effect.turbine.name) { due_after_short += later }
    }

    if effect.turbine.name == "A" {
      if effect.now.is_blocked() { return none }
      if not effect.was.is_blocked() and effect.now.days_late() >= effect.was.days_late() {
        return none
      }

      if not effect.now.keeps_date() { dates_missed += 1 }
      days_late += effect.now.days_late()
    } else if not effect.was.is_blocked() {
      if effect.is_loss() { dates_missed += 1 }
      days_late += max(0, effect.now.days_late() - effect.was.days_late())
    }
  }

  past_yard = option.hauls().count(haul => haul.blade.stage is :road | :tower)
  missing = turbines.sum(turbine => 3 - turbine.serials.size)
  [
    option.left_incomplete.size,
    dates_missed,
    days_late,
    past_yard,
    option.extra_km(),
    option.swaps.size,
    missing,
    due_later,
    due_after_short,
  ]
}

test "no chain is less disruptive than the first option" (
  sets: [DrawnSet; 4],
  spares: [Offset; 2],
) {
  set_time_limit(120s)
  board = drawn_board(sets, spares)
  by_force = all_chains(board, "A", []).filter_map(swaps => disruption(Proposal(board, swaps)))
  least = by_force.min() else return
  options = find_regroupings(board, target_of(board), day(0)).options
  expect options.size > 0
  expect disruption(options[0]) is some(found) and found <= least
}

test "every option mends the set, and hides no harm" (sets: [DrawnSet; 4], spares: [Offset; 2]) {
  set_time_limit(120s)
  board = drawn_board(sets, spares)
  for option in find_regroupings(board, target_of(board), day(0)).options {
    expect target_of(option.after).is_approved
    expect not option.after.blades_of(target_of(option.after)).any(blade => blade.is_damaged())
    for haul in option.hauls() {
      expect haul.from?.name != haul.to?.name
      expect haul.to is none or not haul.blade.is_damaged()
    }

    for name, turbine in option.after.turbines {
      expect option.left_incomplete.has(name) == (turbine.serials.size < 3)
      expect turbine.is_approved == (turbine.serials.size == 3)
    }
  }
}

test "options are in the README's order, and using an idle spare doesn't beat the first" (
  sets: [YardSet; 3],
  spare: Offset,
) {
  set_time_limit(120s)
  board = board_needing_two(sets, spare)
  options = find_regroupings(board, target_of(board), day(0)).options
  ranks = options.map(option => disruption(option) else panic("an option has to help A"))
  expect ranks == ranks.sorted()

  for option in options {
    if option.swaps.any(swap => swap.serial == "S") { continue }
    for index, swap in option.swaps {
      if swap.to is none { continue }
      var swaps = copy option.swaps
      swaps[index].serial = "S"
      other = Proposal(board, swaps) catch :set_full(_) { continue }
      if disruption(other) is some(rank) { expect ranks[0] <= rank }
    }
  }
}
