// Tries the search on boards that are too large for trying every chain. Its first option has to be
// at least as good as each remedy that a coordinator would think of without it.
import random
import ./blades { Blade, Name, Stage }
import ./board { Board }
import ./every_chain { all_trades }
import ./fixtures { add_set, add_spare, day, empty_yard, target_of }
import ./proposal { Proposal, Swap }
import ./ranking { Disruption, disruption }
import ./search { find_regroupings }

// What has gone wrong with A.
type Mishap = one_damaged | two_damaged | one_delayed | all_delayed | all_at_port | no_blades

// Sets are entered as they're due, and the first few are on the road.
fn farm(seed: Int, mishap: Mishap, set_count: Int, spare_count: Int) -> Board {
  var rng = random.new(seed), board = empty_yard()
  masses: List<Int> = if mishap == :no_blades { [] } else { [115, 118, 121] }
  add_set(
    edit board,
    "A",
    masses,
    due: 4,
    stage: if mishap == :all_at_port { :port } else { :yard },
  )
  for serial in target_of(board).serials {
    match (mishap, serial) {
      (:one_damaged, "A1") | (:two_damaged, "A1" | "A2") => board.set_damaged(serial, true)
      (:one_delayed, "A1") | (:all_delayed, _) => board.set_delay(serial, day(8))
      else => {}
    }
  }

  waiting: List<Stage> = [:port, :port, :yard]
  for number in 0..set_count {
    lightest = 100 + rng.below(15) + rng.below(15)
    add_set(
      edit board,
      "T{number}-",
      List.filled_by(3, _ => lightest + rng.below(11)),
      due: 6 + number,
      site: ["Near", "Far"][rng.below(2)],
      stage: if number < set_count / 5 { :road } else { waiting[rng.below(3)] },
    )
  }

  for number in 0..spare_count {
    add_spare(edit board, "S{number}", 100 + rng.below(20) + rng.below(20))
    board.move_to("S{number}", waiting[rng.below(3)])
  }

  board
}

// A's first few blades give way to some from one other set, or to spares of much the same mass.
fn plain_remedies(board: Board) -> List<List<Swap>> {
  spares = board.blades.values().filter(blade => board.set_of(blade.serial) is none)
  in_yard = spares.filter(blade => blade.stage == :yard).sorted_by(blade => blade.balance.mass)
  lenders = board.turbines.values().filter(it => it.name != "A").map(it => board.blades_of(it))
  var remedies = List<List<Swap>>()
  for count in 1..=3 {
    own = target_of(board).serials
    leaving = own[..min(count, own.size)].map(serial => Swap { serial, to: none })
    for source in lenders + [in_yard] {
      for end in count..=source.size {
        arriving = source[end - count..end].map(blade => Swap { serial: blade.serial, to: "A" })
        remedies.push(leaving + arriving)
      }
    }
  }

  remedies
}

test "on a large farm, no plain remedy or trade is less disruptive than the first option" {
  set_time_limit(5m)
  (set_count, spare_count) = each((30, 0), (30, 4), (10, 120), (50, 0))
  board = farm(each(0..3), Mishap.all[each(0..Mishap.all.size)], set_count, spare_count)
  remedies = plain_remedies(board) + all_trades(board)
  ranks = remedies.filter_map(swaps => disruption(Proposal(board, swaps)))
  least = ranks.min() else panic("some set or spare always suits A")
  first = find_regroupings(board, target_of(board), day(0)).options.first()
  expect first is some(option) and disruption(option) is some(found) and found <= least
}

// The only spares are heavier than any set, so chains are long, and some searches are cut short.
// These ranks are what the search found when it tried only plain chains.
test "detours don't crowd out the plain chains that a large farm has" {
  set_time_limit(120s)
  (seed, plain) = each(
    (0, Disruption { blades_moved: 4, urgency: 5 }),
    (6, Disruption { blades_moved: 3, urgency: 12 }),
    (10, Disruption { blades_past_yard: 1, extra_km: 30, blades_moved: 6, urgency: 40 }),
    (13, Disruption { dates_missed: 1, days_late: 1, blades_moved: 6, urgency: 9 }),
    (15, Disruption { blades_moved: 5, urgency: 35 }),
    (16, Disruption { sets_left_short: 1, dates_missed: 1, blades_moved: 4, blades_missing: 2 }),
  )
  var board = farm(seed, Mishap.all[seed % 3], 50, 0)
  heaviest =
    board.blades.values().map(blade => Int(blade.balance.mass)).max() else panic("no blades")
  for extra in [4, 7] { add_spare(edit board, "H{extra}", heaviest + extra) }
  first = find_regroupings(board, target_of(board), day(0)).options.first()
  expect first is some(option) and disruption(option) is some(found) and found <= plain
}
