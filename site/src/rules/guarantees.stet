// The owner's rules, restated in plain arithmetic. The board's own claims use the same helpers as
// its code does, so a slip in one of those would change both. These would still catch it.
import time
import ./blades { Blade, Name, Stage, Tolerance }
import ./board { Board }
import ./forecast { days_to_arrive }
import ./placement { Placement }
import ./proposal { Proposal }

spec fn match_up(a: Blade, b: Blade, model: Name, tolerance: Tolerance) -> Bool {
  a.model == model
    and a.balance.mass <= b.balance.mass + tolerance.mass
    and a.balance.moment <= b.balance.moment + tolerance.moment
}

spec fn has_three_that_match(board: Board, name: Name) -> Bool {
  turbine = board.turbines.get(name) else return false
  tolerance = board.models.get(turbine.model) else return false
  set = turbine.serials
  set.size == 3 and set[0] != set[1] and set[1] != set[2] and set[0] != set[2] and every i in 0..3 {
    every j in 0..3 {
      board.blades.get(set[i]) is some(a)
        and board.blades.get(set[j]) is some(b)
        and match_up(a, b, turbine.model, tolerance)
    }
  }
}

pub proof fn complete_means_three_that_match(board: Board, name: Name) {
  claim board.is_complete(name) == has_three_that_match(board, name)
}

pub proof fn approved_sets_match(board: Board, name: Name) {
  claim if board.turbines.get(name)?.is_approved == true { has_three_that_match(board, name) }

  complete_means_three_that_match(board, name)
}

pub proof fn no_set_is_broken_in_silence(option: Proposal, name: Name) {
  claim if has_three_that_match(option.before, name) and not option.left_incomplete.has(name) {
    has_three_that_match(option.after, name)
  }

  complete_means_three_that_match(option.before, name)
  complete_means_three_that_match(option.after, name)
}

pub proof fn installed_blades_stay_put(option: Proposal, serial: Name, name: Name) {
  claim if option.before.blades.get(serial)?.stage == Stage.installed {
    (option.after.turbines.get(name)?.serials.has(serial) == true)
      == (option.before.turbines.get(name)?.serials.has(serial) == true)
  }
}

// A blade that's at another site, or on its road, still has the whole haul from the yard ahead.
pub proof fn recalled_blades_come_by_the_yard(
  board: Board,
  serial: Name,
  site: Name,
  today: time.Date,
) {
  claim if board.blades.get(serial) is some(blade)
      and blade.stage is :road | :tower
      and blade.sent_to != site
      and board.sites.get(site) is some(route) {
    in_yard = Blade { ..blade, stage: :yard, sent_to: none }
    days_to_arrive(board, blade, site, today) > route.days
      and days_to_arrive(board, blade, site, today) > days_to_arrive(board, in_yard, site, today)
  }
}

// Putting it on a truck doesn't change that, even if it changes sets in the same move.
pub proof fn a_truck_is_no_shortcut(drop: Placement, serial: Name, site: Name, today: time.Date) {
  claim if drop.before.blades.get(serial) is some(was)
      and was.stage == :tower
      and was.sent_to != site
      and drop.after.blades.get(serial) is some(now)
      and now.stage == :road
      and drop.after.sites.get(site) is some(route) {
    days_to_arrive(drop.after, now, site, today) > route.days
  }

  recalled_blades_come_by_the_yard(drop.after, serial, site, today)
}
