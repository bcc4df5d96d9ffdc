// A slow and plain model of the best match, from README.md's words. It tries every way to hand out
// the spares on the board itself, and shares nothing with the search.
import random
import ./blades { Name, Stage }
import ./board { Board }
import ./fixtures { day, empty_yard, weighing }
import ./forecast { outlook }

// The lower is the better.
pub data Rank is Ordered {
  rotors_unfilled: Int,
  sets_unfilled: Int,
  is_unfilled: List<Bool>,
  dates_missed: Int,
  days_late: Int,
  out_of_yard: Int,
}

pub fn rank(before: Board, after: Board) -> Rank {
  short = before.turbines.values()
    .filter(it => it.serials.size < 3)
    .sorted_by(it => (it.install_on, it.name))
  (unfilled, filled) = (
    short.filter(it => not after.is_complete(it.name)),
    short.filter(it => after.is_complete(it.name)).filter_map(it => after.turbines.get(it.name)),
  )
  lateness = filled.map(it => outlook(after, it, day(0)).days_late())
  given = filled.flat_map(it => after.blades_of(it)).filter(it => before.set_of(it.serial) is none)
  Rank {
    rotors_unfilled: unfilled.count(it => before.blades_of(it).any(own => own.is_installed())),
    sets_unfilled: unfilled.size,
    is_unfilled: short.map(it => unfilled.has(it)),
    dates_missed: lateness.count(days => days > 0),
    days_late: lateness.sum(),
    out_of_yard: given.count(it => it.stage is :road | :tower),
  }
}

pub fn best_rank(board: Board, left_out: [Name]) -> Rank {
  open = board.turbines.values().filter(it => {
    it.serials.size < 3
      and not left_out.has(it.name)
      and not board.blades_of(it).any(own => own.is_damaged())
  })

  best_from(board, board, open.map(it => it.name))
}

fn best_from(before: Board, board: Board, names: [Name]) -> Rank {
  name = names.first() else return rank(before, board)
  var best = best_from(before, board, names[1..])
  for filled in ways_to_fill(board, name, board.blades.keys()) {
    best = min(best, best_from(before, filled, names[1..]))
  }

  best
}

// Each board on which some of these blades, if they're undamaged spares, have completed the set.
pub fn ways_to_fill(board: Board, name: Name, serials: [Name]) -> List<Board> {
  if board.is_complete(name) { return [board] }
  turbine = board.turbines.get(name) else panic("no such turbine")
  if turbine.serials.size == 3 { return [] }
  var boards = List<Board>()
  for at, serial in serials {
    blade = board.blades.get(serial) else panic("no such blade")
    if blade.model != turbine.model or blade.is_damaged() or board.set_of(serial) is not none {
      continue
    }

    var next = copy board
    next.assign(serial, name) catch refusal { panic("{refusal}") }
    boards += ways_to_fill(next, name, serials[at + 1..])
  }

  boards
}

// Sets of any size compete for these spares. Some are partly built, late, held or out of balance,
// dates often tie, and a spare may be at any stage and on the way to either site.
pub fn short_board(seed: Int, spare_count: Int, most_sets: Int = 5) -> Board {
  var rng = random.new(seed), board = empty_yard()
  mass_range = [8, 18, 30][rng.below(3)]
  models: List<Name> = if rng.below(4) == 0 { ["K", "K", "O"] } else { ["K"] }
  stages: List<Stage> = [:port, :port, :yard, :yard, :road, :tower]
  var names = List.filled_by(1 + rng.below(most_sets), number => Name("T{number}"))
  rng.shuffle(edit names)
  for name in names {
    model = models[rng.below(models.size)]
    board.add_turbine(name, model, ["Near", "Far"][rng.below(2)], day(rng.below(9) - 1))
    lightest = 100 + rng.below(mass_range)
    serials = List.filled_by(3, index => Name("{name}-{index}"))
    for serial in serials {
      board.add_blade(serial, model, weighing(lightest + rng.below(4)))
      board.assign(serial, name)
      board.move_to(serial, stages[rng.below(stages.size)])
    }

    board.approve(name)
    kept = [0, 0, 0, 1, 1, 2, 2, 2, 3][rng.below(9)]
    if kept > 0 and rng.below(4) == 0 { board.move_to(serials[0], :installed) }
    for serial in serials[kept..] { board.remove_blade(serial) }
    for serial in serials[..kept] {
      if board.blades.get(serial)?.stage == Stage.installed { continue }
      if rng.below(12) == 0 { board.remeasure(serial, weighing(lightest + 12)) }
      add_hold(edit board, serial, edit rng)
    }
  }

  for number in 0..spare_count {
    (serial, model) = (Name("S{number}"), models[rng.below(models.size)])
    board.add_blade(serial, model, weighing(100 + rng.below(mass_range), 4940 + rng.below(120)))

    // Only a blade that's in a set can leave the yard.
    board.add_turbine("Former", model, ["Near", "Far"][rng.below(2)], day(0))
    board.assign(serial, "Former")
    board.move_to(serial, stages[rng.below(stages.size)])
    board.remove_turbine("Former")
    add_hold(edit board, serial, edit rng)
  }

  board
}

fn add_hold(edit board: Board, serial: Name, edit rng: random.Rng) {
  if rng.below(15) == 0 { board.set_damaged(serial, true) }
  if rng.below(4) == 0 { board.set_delay(serial, day(rng.below(9))) }
}
