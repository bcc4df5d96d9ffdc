// The owner's rules, restated in plain arithmetic. The board's own claims use the same helpers as
// its code does, so a slip in one of those would change both. These would still catch it.
import ./blades { Blade, Name, Stage, Tolerance }
import ./board { Board }
import ./proposal { Proposal }

spec fn match_up(a: Blade, b: Blade, model: Name, tolerance: Tolerance) -> Bool {
  a.model == model
    and a.balance.mass <= b.balance.mass + tolerance.mass
    and a.balance.moment <= b.balance.moment + tolerance.moment
}

spec fn has_three_that_match(board: Board, name: Name) -> Bool {
  turbine = board.turbines.get(name) else return false
  tolerance = board.models.get(turbine.model) else return false
  set = turbine.serials
  set.size == 3 and set[0] != set[1] and set[1] != set[2] and set[0] != set[2] and every i in 0..3 {
    every j in 0..3 {
      board.blades.get(set[i]) is some(a)
        and board.blades.get(set[j]) is some(b)
        and match_up(a, b, turbine.model, tolerance)
    }
  }
}

pub proof fn complete_means_three_that_match(board: Board, name: Name) {
  claim board.is_complete(name) == has_three_that_match(board, name)
}

pub proof fn approved_sets_match(board: Board, name: Name) {
  claim if board.turbines.get(name)?.is_approved == true { has_three_that_match(board, name) }

  complete_means_three_that_match(board, name)
}

pub proof fn no_set_is_broken_in_silence(option: Proposal, name: Name) {
  claim if has_three_that_match(option.before, name) and not option.left_incomplete.has(name) {
    has_three_that_match(option.after, name)
  }

  complete_means_three_that_match(option.before, name)
  complete_means_three_that_match(option.after, name)
}

pub proof fn installed_blades_stay_put(option: Proposal, serial: Name, name: Name) {
  claim if option.before.blades.get(serial)?.stage == Stage.installed {
    (option.after.turbines.get(name)?.serials.has(serial) == true)
      == (option.before.turbines.get(name)?.serials.has(serial) == true)
  }
}
