// The boards and the files' headings that several tests share.
import random
import time
import ./blade_import { BladeImport }
import ./blades { Balance, Name, Stage, Tolerance }
import ./board { Board, Route, Turbine }
import ./forecast { days_to_arrive }

pub const blade_header = "serial,model,mass_kg,moment_kgm"
pub const turbine_header = "name,model,site,install_on"

// Tests count days from this one.
pub fn day(number: Int) -> time.Date {
  time.Date.of(2027, 3, 1)?.plus_days(number) else panic("that's a date")
}

pub fn weighing(mass: Int, moment: Int = 5000) -> Balance { Balance { mass, moment } }

// Has the models K and O, whose blades may differ by 10 kg and 100 kg·m, and two sites.
pub fn empty_yard() -> Board {
  var board = Board()
  {
    board.add_model("K", Tolerance { mass: 10, moment: 100 })
    board.add_model("O", Tolerance { mass: 10, moment: 100 })
    board.add_site("Near", Route { km: 30, days: 1 })
    board.add_site("Far", Route { km: 100, days: 3 })
  } catch e {
    panic("{e}")
  }

  board
}

// Adds a spare of model K to the yard.
pub fn add_spare(edit board: Board, serial: Name, mass: Int) {
  board.add_blade(serial, "K", weighing(mass))
  board.move_to(serial, :yard)
}

// Adds a turbine of model K, such as A with the blades A1, A2 and A3, and approves it if it can.
pub fn add_set(
  edit board: Board,
  name: Name,
  masses: [Int],
  due: Int = 20,
  site: Name = "Far",
  stage: Stage = :yard,
) {
  board.add_turbine(name, "K", site, day(due))
  for index, mass in masses {
    serial: Name = "{name}{index + 1}"
    add_spare(edit board, serial, mass)
    board.assign(serial, name)
    board.move_to(serial, stage)
  }

  if board.is_complete(name) { board.approve(name) }
}

pub fn serials_of(board: Board, name: Name) -> Text {
  turbine = board.turbines.get(name) else panic("no such turbine")
  turbine.serials.sorted().join(" ")
}

// For drawn boards. The ranges are narrow, so that blades often match and dates are often tight.
pub type Offset = Int where 0 <= it <= 5
pub type Step = Int where 0 <= it <= 2
pub data YardSet { offset: Step, blades: [Step; 3], due: Step }

// A needs two blades, and the sets are alike enough that options often tie until late in the order.
pub fn board_needing_two(sets: [YardSet; 3], spare: Offset) -> Board {
  var board = empty_yard()
  add_set(edit board, "A", [100, 100, 100])
  for serial in ["A1", "A2"] { board.set_damaged(serial, true) }
  for index, name in ["B", "C", "D"] {
    set = sets[index]
    masses = set.blades.map(step => 110 + 3 * step + 2 * set.offset)
    add_set(edit board, name, masses, due: 20 + set.due)
  }

  add_spare(edit board, "S", 112 + 3 * spare)
  board
}

pub fn target_of(board: Board) -> Turbine {
  board.turbines.get("A") else panic("A is on the board")
}

// A is the set to mend, and the others have trouble less often.
pub fn troubled_board(seed: Int) -> Board {
  var rng = random.new(seed), board = empty_yard()
  mass_range = [12, 20, 30][rng.below(3)]
  for name in ["A", "B", "C", "D"][..3 + rng.below(2)] {
    lightest = 100 + rng.below(mass_range)
    masses = List.filled_by(3, _ => lightest + rng.below(11))
    add_set(edit board, name, masses, due: 2 + rng.below(9), site: ["Near", "Far"][rng.below(2)])
    serials = List.filled_by(3, index => Name("{name}{index + 1}"))
    stages: List<Stage> = [:port, :yard, :yard, :yard, :yard, :road, :road, :tower, :installed]
    for serial in serials { board.move_to(serial, stages[rng.below(stages.size)]) }
    for serial in serials {
      if board.blades.get(serial)?.stage == Stage.installed { continue }
      match rng.below(if name == "A" { 7 } else { 30 }) {
        0 => board.set_damaged(serial, true)
        1 => board.set_delay(serial, day(rng.below(10)))
        2 => board.remove_blade(serial)
        3 => board.unassign(serial)
        4 => board.remeasure(serial, weighing(90 + rng.below(50), moment: 4940 + rng.below(180)))
        else => {}
      }
    }
  }

  for number in 0..rng.below(3) { add_spare(edit board, "S{number}", 100 + rng.below(40)) }
  for blade in board.blades.values() {
    if blade.is_damaged() and rng.below(3) == 0 {
      board.set_delay(blade.serial, day(rng.below(10)))
    }
  }

  board
}

// A has a long delay to pass on, and the other sets often have trouble of their own.
pub fn board_with_a_delay(seed: Int) -> Board {
  var rng = random.new(seed), board = troubled_board(seed)
  for blade in board.blades.values() {
    if blade.is_installed() { continue }
    if blade.serial == "A1" { board.set_delay("A1", day(4 + rng.below(10))) }
    match rng.below(16) {
      0 => board.set_damaged(blade.serial, true)
      1 => board.set_delay(blade.serial, day(rng.below(14)))
      2 => board.remove_blade(blade.serial)
      else => {}
    }
  }

  board
}

// How long after its date the last of a set's undamaged blades arrives.
pub fn days_overdue(board: Board, name: Name) -> Int {
  turbine = board.turbines.get(name) else panic("no such turbine")
  var days = 0
  for blade in board.blades_of(turbine) {
    arrival = day(days_to_arrive(board, blade, turbine.site, day(0)))
    if not blade.is_damaged() {
      days = max(days, time.days_between(turbine.install_on, arrival))
    }
  }

  days
}

// Each set is heavier than the last and spans most of the tolerance, and the spares are heavier
// still. So a blade seldom matches both that another set would keep.
pub fn ladder_board(seed: Int) -> Board {
  var rng = random.new(seed), board = empty_yard()
  stages: List<Stage> = [:yard, :yard, :road, :tower]
  for rung, name in ["A", "B", "C", "D"][..3 + rng.below(2)] {
    lightest = [100, 107, 113, 119][rung] + rng.below(4)
    masses: List<Int> = if rung == 0 {
      [100, 100, 100]
    } else {
      [lightest, lightest + rng.below(11), lightest + 8 + rng.below(3)]
    }

    site: Name = ["Near", "Far"][rng.below(2)]
    add_set(edit board, name, masses, due: 4 + 5 * rung, site: site, stage: stages[rng.below(4)])
  }

  if rng.below(3) == 0 { board.set_delay("A3", day(6)) } else { board.set_damaged("A3", true) }
  if rng.below(4) == 0 { board.set_damaged(["A2", "B2", "C1"][rng.below(3)], true) }
  for number in 0..1 + rng.below(3) { add_spare(edit board, "S{number}", 122 + rng.below(12)) }
  board
}

// Has the model M with these tolerances, and the site Hill, which is a day from the yard.
pub fn one_site(mass: Int, moment: Int) -> Board {
  var board = Board()
  board.add_model("M", Tolerance { mass, moment })
  board.add_site("Hill", Route { km: 50, days: 1 })
  board
}

// Empty turbines from T0 on, due a day apart from March 5, and just enough blades at the port to
// fill them. The blades that were made for `first_delayed` and later turbines come on March 22.
pub fn new_farm(count: Int, first_delayed: Int? = none) -> Board {
  var board = one_site(60, 1200)
  for k in 0..count { board.add_turbine("T{k}", "M", "Hill", day(4 + k)) }
  for i in 0..3 * count {
    k = i % count
    base = 67 * k % 400
    moment = 504_000 + 24 * base + 611 * k % 2500 + 389 * i % 1100
    board.add_blade("B{i}", "M", weighing(21_000 + base + 23 * i % 56, moment))
    if first_delayed is some(first) and k >= first { board.set_delay("B{i}", day(21)) }
  }

  board
}

// The empty yard, once this file has been imported.
pub fn read_blades(text: Str) -> Board { BladeImport(empty_yard(), text).after }
