import random
import ./best_match
import ./blades { Name }
import ./board { Board }
import ./every_match { best_rank, rank, short_board, ways_to_fill }
import ./fixtures { day, new_farm, one_site, weighing }
import ./match_search { find_match, short_sets }
import ./schedule

fn fills_all_on_time(board: Board) -> Bool {
  findings = find_match(board, [], day(0))
  findings.is_best
    and schedule.lanes(findings.proposed.after, day(0)).all(lane => lane.outlook is :on_time(_))
}

test "a shipment that makes a set for every turbine fills them all, on time" {
  set_time_limit(120s)
  expect new_farm(30).blades.get("B31")?.balance == weighing(21_108, 507_278)
  expect fills_all_on_time(new_farm(each(5, 10, 20, 29, 30, 31, 45, 60, 80, 100)))
}

test "the blades on a late ship go to the turbines that can wait for them" {
  set_time_limit(120s)
  expect fills_all_on_time(new_farm(each(21, 25, 30, 40, 100), first_delayed: 20))
}

// Three blades are made for each turbine, and each ship comes just in time for its first turbine.
// Some sets have their first blade or two already, and the other blades come in any order.
fn drawn_farm(seed: Int, count: Int, ships: Int) -> Board {
  var rng = random.new(seed), board = one_site(60, 1200), made = List<(Name, Int, Int, Int)>()
  partly_filled = [0, 3, 6][rng.below(3)]
  for k in 0..count {
    name: Name = "T{k}"
    board.add_turbine(name, "M", "Hill", day(4 + k))
    lightest = 21_000 + rng.below(400)
    least_moment = 24 * lightest + rng.below(2500)
    own = if rng.below(10) < partly_filled { 1 + rng.below(2) } else { 0 }
    for index in 0..3 {
      (mass, moment) = (lightest + rng.below(61), least_moment + rng.below(1201))
      if index < own {
        board.add_blade("{name}-{index}", "M", weighing(mass, moment))
        board.assign("{name}-{index}", name)
      } else {
        made.push(("{name}-{index}", mass, moment, k - k % (count / ships)))
      }
    }
  }

  rng.shuffle(edit made)
  for (serial, mass, moment, first_turbine) in made {
    board.add_blade(serial, "M", weighing(mass, moment))
    board.set_delay(serial, day(1 + first_turbine))
  }

  board
}

test "drawn shipments on one ship or several fill every set, on time" {
  set_time_limit(120s)
  seed = each(0..48)
  expect fills_all_on_time(drawn_farm(seed, [12, 24, 36, 96][seed % 4], 1 + seed / 4 % 4))
}

test "when blades are damaged, it's the last turbines that go without" {
  set_time_limit(120s)
  var board = new_farm(30)
  for serial in ["B0", "B30", "B60", "B7"] { board.set_damaged(serial, true) }
  findings = find_match(board, [], day(0))
  expect short_sets(findings.proposed.after).map(it => it.name) == ["T28", "T29"]
  expect findings.is_best
}

test "spares that have left the yard aren't used where the others make every set" {
  set_time_limit(120s)
  var board = new_farm(30)
  for number in 0..15 {
    serial: Name = "R{number}"
    board.add_blade(serial, "M", weighing(21_000 + 25 * number, 505_500 + 600 * number))
    board.assign(serial, "T0")
    board.move_to(serial, :tower)
    board.unassign(serial)
  }

  expect fills_all_on_time(board)
  expect find_match(board, [], day(0)).proposed.gifts.all(gift => gift.serial.starts_with("B"))
}

test "spares that no short set could use take none of the effort" {
  set_time_limit(120s)
  var board = new_farm(30, first_delayed: 20)
  alone = find_match(board, [], day(0), effort: 100_000).proposed.gifts
  board.add_model("Idle", board.models.get("M") else panic("the farm has M"))
  for number in 0..200 { board.add_blade("I{number}", "Idle", weighing(100)) }
  expect find_match(board, [], day(0), effort: 100_000).proposed.gifts == alone
}

// One model's spares and the sets that they may fill, as the searches get them.
fn shipment_on(board: Board) -> Shipment {
  spares = schedule.spares(board).filter(it => it.model == "K" and not it.is_damaged())
  turbines = short_sets(board).filter(it => it.model == "K" and it.serials.size < 2)
  tolerance = board.models.get("K") else panic("the board has K")
  Shipment(board, tolerance, spares, turbines, day(0))
}

fn score_of(shipment: Shipment, groups: Groups) -> Score {
  var score = Score {}
  for set, group in groups {
    if not group.is_empty() { score.add(shipment, set, group) }
  }

  score
}

test "on twelve spares, this search does as well as the one that tries everything" {
  set_time_limit(120s)
  shipment = shipment_on(short_board(each(0..120), 12, most_sets: 10))

  // This is the effort that the page would give so few spares.
  expect score_of(shipment, find(shipment, 2_400_000))
    == score_of(shipment, best_match.find(shipment))
}

test "a match of more than twelve spares is the best of all, even where the search can't tell" {
  set_time_limit(120s)
  board = short_board(each(0..30), 15, most_sets: 3)
  expect rank(board, find_match(board, [], day(0)).proposed.after) == best_rank(board, [])
}

test "however little effort there is, a match that isn't the best is never said to be" {
  set_time_limit(120s)
  board = short_board(each(0..100), 15, most_sets: 2)
  best = best_rank(board, [])
  for effort in [0, 500, 5000] {
    findings = find_match(board, [], day(0), effort: effort)
    expect not findings.is_best or rank(board, findings.proposed.after) == best
  }
}

test "however little effort there is, no set stays short that the spares left over could fill" {
  set_time_limit(120s)
  board = short_board(each(0..100), 20, most_sets: 14)
  after = find_match(board, [], day(0), effort: each(0, 5000, 50_000)).proposed.after
  for turbine in short_sets(after) {
    if after.blades_of(turbine).any(blade => blade.is_damaged()) { continue }
    expect ways_to_fill(after, turbine.name, after.blades.keys()).is_empty()
  }

  // Nor is an empty set passed over for a later one.
  empty = short_sets(board).filter(it => it.model == "K" and it.serials.is_empty())
  is_unfilled = empty.map(it => not after.is_complete(it.name))
  expect is_unfilled == is_unfilled.sorted()
}
