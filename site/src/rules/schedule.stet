// The board as it's drawn: each turbine with its blades and its outlook, in the order they're due.
import time
import ./blades { Blade, Name, Tolerance }
import ./board { Board, Turbine, keeps_installed }
import ./forecast { Outlook }

pub data Lane {
  turbine: Turbine,
  blades: List<Blade>,
  tolerance: Tolerance,
  is_complete: Bool,
  outlook: Outlook,
}

pub fn Lane.is_at_risk(self) -> Bool { not @outlook.keeps_date() }

pub fn Lane.can_be_approved(self) -> Bool {
  @is_complete and not @turbine.is_approved and @outlook != :damaged
}

pub fn lanes(board: Board, today: time.Date) -> List<Lane> {
  claim is_permutation(result.map(lane => lane.turbine), board.turbines.values())
  claim every lane in result { lane.outlook == forecast.outlook(board, lane.turbine, today) }

  turbines = board.turbines.values().sorted_by(turbine => turbine.install_on)
  turbines.map(turbine => Lane {
    turbine,
    blades: board.blades_of(turbine),
    tolerance: board.tolerance_of(turbine),
    is_complete: board.is_complete(turbine.name),
    outlook: forecast.outlook(board, turbine, today),
  })
}

pub fn spares(board: Board) -> List<Blade> {
  board.blades.values().filter(blade => board.set_of(blade.serial) is none)
}

pub fn damaged_in(board: Board, name: Name) -> List<Name> {
  turbine = board.turbines.get(name) else return []
  board.blades_of(turbine).filter(blade => blade.is_damaged()).map(blade => blade.serial)
}

// The sets that are on both boards, and are approved only on the first.
pub fn approvals_lost(before: Board, after: Board) -> List<Name> {
  before.turbines.keys().filter(name => {
    before.turbines.get(name)?.is_approved == true
      and after.turbines.get(name)?.is_approved == false
  })
}

// The blades that are installed on the first board, and aren't just the same on the second.
pub fn taken_down(before: Board, after: Board) -> List<Name> {
  claim result.is_empty() == keeps_installed(before, after)

  var serials = List<Name>()
  for serial, blade in before.blades {
    if blade.is_installed()
        and (after.blades.get(serial) != blade or after.set_of(serial) != before.set_of(serial)) {
      serials.push(serial)
    }
  }

  serials
}

// How far apart the lightest and heaviest of some blades are, and likewise their moments.
pub data Gap { mass: Int, moment: Int }

pub fn gap_between(blades: [Blade]) -> Gap {
  Gap {
    mass: range_of(blades.map(blade => Int(blade.balance.mass))),
    moment: range_of(blades.map(blade => Int(blade.balance.moment))),
  }
}

fn range_of(numbers: [Int]) -> Int { (numbers.max() else 0) - (numbers.min() else 0) }
