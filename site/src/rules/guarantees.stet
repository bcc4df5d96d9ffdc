// The owner's rules, restated in plain arithmetic. The board's own claims use the same helpers as
// its code does, so a slip in one of those would change both. These would still catch it.
import time
import ./blade_import { BladeImport }
import ./blades { Blade, Name, Stage, Tolerance }
import ./board { Board, Turbine, may_follow }
import ./forecast { days_behind, days_to_arrive, extra_km, outlook }
import ./matching { Match }
import ./placement { Placement }
import ./proposal { Proposal }

spec fn match_up(a: Blade, b: Blade, model: Name, tolerance: Tolerance) -> Bool {
  a.model == model
    and a.balance.mass <= b.balance.mass + tolerance.mass
    and a.balance.moment <= b.balance.moment + tolerance.moment
}

spec fn has_three_that_match(board: Board, name: Name) -> Bool {
  turbine = board.turbines.get(name) else return false
  tolerance = board.models.get(turbine.model) else return false
  set = turbine.serials
  set.size == 3 and set[0] != set[1] and set[1] != set[2] and set[0] != set[2] and every i in 0..3 {
    every j in 0..3 {
      board.blades.get(set[i]) is some(a)
        and board.blades.get(set[j]) is some(b)
        and match_up(a, b, turbine.model, tolerance)
    }
  }
}

pub proof fn complete_means_three_that_match(board: Board, name: Name) {
  claim board.is_complete(name) == has_three_that_match(board, name)
}

pub proof fn approved_sets_match(board: Board, name: Name) {
  claim if board.turbines.get(name)?.is_approved == true { has_three_that_match(board, name) }
}

pub proof fn no_set_is_broken_in_silence(option: Proposal, name: Name) {
  claim if has_three_that_match(option.before, name) and not option.left_incomplete.has(name) {
    has_three_that_match(option.after, name)
  }

  // The type claims this of `is_complete`, which means the same on both boards.
  complete_means_three_that_match(option.before, name)
  complete_means_three_that_match(option.after, name)
}

pub proof fn no_drop_breaks_a_set_in_silence(drop: Placement, name: Name) {
  claim drop.breaks.has(name)
    == (has_three_that_match(drop.before, name) and not has_three_that_match(drop.after, name))

  // The type claims this of `is_complete`, which means the same on both boards.
  complete_means_three_that_match(drop.before, name)
  complete_means_three_that_match(drop.after, name)
}

// Whatever the change, nothing goes up a tower unless it matches the other two blades for it.
pub proof fn only_matched_blades_go_up(was: Board, now: Board, serial: Name, name: Name) {
  claim if may_follow(was, now)
      and was.blades.get(serial)?.stage != Stage.installed
      and now.blades.get(serial)?.stage == Stage.installed
      and now.turbines.get(name)?.serials.has(serial) == true {
    has_three_that_match(was, name)
      and was.turbines.get(name)?.serials.has(serial) == true
      and was.blades.get(serial)?.hold is none
  }

  approved_sets_match(was, name)
}

// Whatever the change, an installed blade is still up, on the same turbine at the same site.
pub proof fn nothing_comes_down(was: Board, now: Board, serial: Name, name: Name) {
  claim if may_follow(was, now)
      and was.blades.get(serial)?.stage == Stage.installed
      and was.turbines.get(name) is some(turbine)
      and turbine.serials.has(serial) {
    now.blades.get(serial)?.stage == Stage.installed
      and now.turbines.get(name)?.serials.has(serial) == true
      and now.turbines.get(name)?.site == turbine.site
  }
}

pub proof fn installed_blades_stay_put(option: Proposal, serial: Name, name: Name) {
  claim if option.before.blades.get(serial)?.stage == Stage.installed {
    (option.after.turbines.get(name)?.serials.has(serial) == true)
      == (option.before.turbines.get(name)?.serials.has(serial) == true)
  }
}

// No option brings a damaged blade into a set, whether or not it's delayed too.
pub proof fn no_damaged_blade_is_offered(option: Proposal, serial: Name, name: Name) {
  claim if option.after.is_in_set(serial, name) and not option.before.is_in_set(serial, name) {
    option.after.blades.get(serial) is some(blade) and blade.hold is none | some(:delayed(_))
  }
}

// Whether a set would have an undamaged blade that arrives after its date, and later than any that
// it has now. It makes no difference what else is wrong with the set.
spec fn is_held_up(option: Proposal, name: Name, today: time.Date) -> Bool {
  was = option.before.turbines.get(name) else return false
  now = option.after.turbines.get(name) else return false
  any blade in option.after.blades_of(now) {
    days = days_to_arrive(option.after, blade, now.site, today)
    not blade.is_damaged()
      and days > time.days_between(today, now.install_on)
      and every other in option.before.blades_of(was) {
        other.is_damaged() or days > days_to_arrive(option.before, other, was.site, today)
      }
  }
}

pub proof fn no_set_is_delayed_in_silence(option: Proposal, name: Name, today: time.Date) {
  claim if option.effects(today) returns effects
      and option.before.turbines.get(name) is some(was)
      and option.after.turbines.get(name) is some(now)
      and days_behind(option.before, was, today) returns _
      and days_behind(option.after, now, today) returns _ {
    is_held_up(option, name, today)
      == any effect in effects { effect.turbine.name == name and effect.is_delay() }
  }

  if option.before.turbines.get(name) is some(was)
      and option.after.turbines.get(name) is some(now)
      and days_behind(option.before, was, today) returns behind
      and days_behind(option.after, now, today) returns later {
    prove was.site == now.site and was.install_on == now.install_on
    prove is_held_up(option, name, today) == (later > behind)
  }
}

// A match robs no set of a blade or of its approval, and moves no truck.
pub proof fn a_match_takes_nothing_away(proposed: Match, serial: Name, name: Name) {
  claim if proposed.before.is_in_set(serial, name) { proposed.after.is_in_set(serial, name) }
  claim if proposed.before.is_approved(name) { proposed.after.is_approved(name) }
  claim proposed.after.blades.get(serial) == proposed.before.blades.get(serial)
}

// Nor does it give out a damaged blade, or spend a spare on a set that then doesn't match.
pub proof fn a_match_wastes_no_spare(proposed: Match, serial: Name, name: Name) {
  claim if proposed.after.is_in_set(serial, name) and not proposed.before.is_in_set(serial, name) {
    has_three_that_match(proposed.after, name)
      and proposed.after.turbines.get(name)?.is_approved == true
      and proposed.after.blades.get(serial) is some(blade)
      and blade.hold is none | some(:delayed(_))
      and every _, turbine in proposed.before.turbines { not turbine.serials.has(serial) }
  }

  approved_sets_match(proposed.after, name)
}

// A file that's days old can't move a blade, give it to another set or change its holds.
pub proof fn an_import_moves_nothing(file: BladeImport, serial: Name, name: Name) {
  claim file.after.is_in_set(serial, name) == file.before.is_in_set(serial, name)
  claim if file.before.blades.get(serial) is some(was) {
    file.after.blades.get(serial) is some(now)
      and (now.model, now.stage, now.sent_to, now.hold)
        == (was.model, was.stage, was.sent_to, was.hold)
      and (was.stage != :installed or now.balance == was.balance)
  }
}

// It approves no set, and withdraws no approval from one whose blades match in the end.
pub proof fn an_import_costs_no_good_approval(file: BladeImport, name: Name) {
  claim file.after.is_approved(name)
    == (file.before.is_approved(name) and has_three_that_match(file.after, name))

  complete_means_three_that_match(file.after, name)
}

// Two files with the same corrections agree on every set, and on every blade that was there. Maps
// are equal whatever order their entries are in.
pub proof fn updates_agree_in_any_order(a: BladeImport, b: BladeImport, name: Name) {
  require identical(a.before, b.before) and a.corrections == b.corrections
  claim a.after.turbines.get(name) == b.after.turbines.get(name)
  claim if a.before.blades.has(name) { a.after.blades.get(name) == b.after.blades.get(name) }

  prove every serial: Name { a.corrections.get(serial) == b.corrections.get(serial) }
  prove every serial, _ in a.before.blades {
    a.after.blades.get(serial) == b.after.blades.get(serial)
  }

  if a.before.turbines.get(name) is some(turbine) {
    prove a.after.turbines.get(name)?.serials == turbine.serials
    prove b.after.turbines.get(name)?.serials == turbine.serials
    prove every serial in turbine.serials {
      a.after.blades.get(serial) == b.after.blades.get(serial)
    }

    prove a.after.is_complete(name) == b.after.is_complete(name)
  }
}

// Earlier versions saved any name of up to 60 bytes, and their boards have to go on opening.
pub proof fn saved_names_still_open(name: Text) {
  claim if 1 <= name.size <= 60 { Name.of(name) is some(opened) and opened == name }
}

// Nobody books a crane for a set that doesn't match, or whose blades can't all be there that day.
pub proof fn on_time_means_ready(board: Board, name: Name, today: time.Date) {
  claim if board.turbines.get(name) is some(turbine)
      and outlook(board, turbine, today) is :on_time(_) {
    has_three_that_match(board, name) and every serial in turbine.serials {
      board.blades.get(serial) is some(blade)
        and blade.hold is none | some(:delayed(_))
        and days_to_arrive(board, blade, turbine.site, today)
          <= time.days_between(today, turbine.install_on)
    }
  }

  complete_means_three_that_match(board, name)
}

// A blade that's held up, or hasn't set out, still has all of that wait and that road ahead.
pub proof fn no_blade_comes_early(board: Board, serial: Name, site: Name, today: time.Date) {
  claim if board.blades.get(serial) is some(blade) and board.sites.get(site) is some(route) {
    waiting = if blade.hold is some(:delayed(until) | :damaged_and_delayed(until)) {
      max(0, time.days_between(today, until))
    } else {
      0
    }

    days = days_to_arrive(board, blade, site, today)
    match blade.stage {
      :port => days == waiting + 2 + route.days
      :yard => days == waiting + route.days
      :road => days > waiting
      :tower => days >= waiting
      :installed => days == 0
    }
  }
}

pub proof fn swaps_in_the_yard_are_free(board: Board, serial: Name, from: Turbine?, to: Turbine?) {
  claim if board.blades.get(serial) is some(blade) and blade.stage is :port | :yard {
    extra_km(board, blade, from, to) == 0
  }
}

// A blade that's at another site, or on its road, still has the whole haul from the yard ahead.
pub proof fn recalled_blades_come_by_the_yard(
  board: Board,
  serial: Name,
  site: Name,
  today: time.Date,
) {
  claim if board.blades.get(serial) is some(blade)
      and blade.stage is :road | :tower
      and blade.sent_to != site
      and board.sites.get(site) is some(route) {
    in_yard = Blade { ..blade, stage: :yard, sent_to: none }
    days_to_arrive(board, blade, site, today) > route.days
      and days_to_arrive(board, blade, site, today) > days_to_arrive(board, in_yard, site, today)
  }
}

// Putting it on a truck doesn't change that, even if it changes sets in the same move.
pub proof fn a_truck_is_no_shortcut(drop: Placement, serial: Name, site: Name, today: time.Date) {
  claim if drop.before.blades.get(serial) is some(was)
      and was.stage == :tower
      and was.sent_to != site
      and drop.after.blades.get(serial) is some(now)
      and now.stage == :road
      and drop.after.sites.get(site) is some(route) {
    days_to_arrive(drop.after, now, site, today) > route.days
  }
}
