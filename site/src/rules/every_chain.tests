// The slow model of the search, and the authority on what it has to find. It has every chain and
// trade that README.md allows, on boards where any set may be empty, short, out of balance, late or
// held. It doesn't follow gaps from set to set, as the search does. It tries each way of handing
// out a few blades, keeps those that are chains, and puts them in the order of ranking.tests.
//
// plain_chains.tests and large_farms.tests add narrower checks, on other boards.
import ./blades { Blade }
import ./board { Board }
import ./fixtures { day, ladder_board, target_of, troubled_board }
import ./forecast { Outlook }
import ./proposal { Proposal, Swap }
import ./ranking { Disruption, disruption }
import ./search { find_regroupings }

const most_swaps = 4

// Sets are known by their positions on the board, where A is first.
data Handover { blade: Blade, from: Size?, to: Size }

fn all_handovers(board: Board) -> List<Handover> {
  var handovers = List<Handover>()
  turbines = board.turbines.values()
  for to in 0..turbines.size {
    for serial, blade in board.blades {
      if blade.stage == :installed or blade.hold is some(:damaged | :damaged_and_delayed(_)) {
        continue
      }

      from = turbines.find_where(turbine => turbine.serials.has(serial))
      if from != to { handovers.push(Handover { blade, from, to }) }
    }
  }

  handovers
}

fn agree(a: Blade, b: Blade) -> Bool {
  (a.balance.mass - b.balance.mass).abs() <= 10
    and (a.balance.moment - b.balance.moment).abs() <= 100
}

data Rotor { name: Text, blades: List<Blade> }

fn all_chains(board: Board) -> List<List<Swap>> {
  sets = board.turbines.map((name, turbine) => Rotor { name, blades: board.blades_of(turbine) })
  var chains = List<List<Swap>>(), chosen = List<Handover>()
  choose_more(sets, all_handovers(board), edit chosen, edit chains)
  chains
}

fn choose_more(
  sets: [Rotor],
  handovers: [Handover],
  edit chosen: List<Handover>,
  edit chains: List<List<Swap>>,
) {
  for at, next in handovers {
    if chosen.is_empty() and next.to != 0 { return }
    if chosen.any(it => it.blade.serial == next.blade.serial) { continue }
    if chosen.any(it => it.to == next.to and not agree(it.blade, next.blade)) { continue }
    chosen.push(next)
    chains += ways_to_finish(sets, chosen)
    if chosen.size < most_swaps {
      choose_more(sets, handovers[at + 1..], edit chosen, edit chains)
    }

    _ = chosen.pop()
  }
}

// Each way to add blades that go to the spares, so that every set ends as it may.
fn ways_to_finish(sets: [Rotor], chosen: [Handover]) -> List<List<Swap>> {
  var ways: List<List<Swap>> = [[]]
  for at, set in sets {
    if not chosen.any(it => it.to == at or it.from == at) { continue }
    endings = ways_to_end(set.blades, chosen, at)
    if endings.is_empty() { return [] }
    ways = ways.flat_map(way => endings.map(ending => way + ending))
  }

  ways.map(way => way + chosen.map(it => Swap { serial: it.blade.serial, to: sets[it.to].name }))
}

// What one set may send to the spares. A ends with three that agree. Any other set ends with as
// many as it had, or else with fewer, if it isn't partly built and sends none to the spares. A
// blade that joins a set matches all that the set ends with.
fn ways_to_end(had: [Blade], chosen: [Handover], set: Size) -> List<List<Swap>> {
  left = had.filter(blade => not chosen.any(it => it.blade.serial == blade.serial))
  surplus = left.size + chosen.count(it => it.to == set) - if set == 0 { 3 } else { had.size }
  if surplus < 0 and (set == 0 or had.any(blade => blade.stage == :installed)) { return [] }
  var ways = List<List<Swap>>()
  for choice in 0..1 << left.size {
    if choice.count_ones() != max(0, surplus) { continue }
    var kept = List<Blade>(), dropped = List<Blade>()
    for bit, blade in left {
      if (choice >> bit) % 2 == 0 { kept.push(blade) } else { dropped.push(blade) }
    }

    if dropped.any(blade => blade.stage == :installed) { continue }
    if set == 0 and not kept.all(a => kept.all(b => agree(a, b))) { continue }
    if chosen.all(it => it.to != set or kept.all(blade => agree(blade, it.blade))) {
      ways.push(dropped.map(blade => Swap { serial: blade.serial, to: none }))
    }
  }

  ways
}

// A takes all of one complete set. It gives that set its undamaged blades, if they agree, and sends
// the rest to the spares. Neither has an installed blade, and the other has no damaged one.
pub fn all_trades(board: Board) -> List<List<Swap>> {
  own = board.blades_of(target_of(board))
  sound = own.filter(blade => not blade.is_damaged())
  var trades = List<List<Swap>>()
  for name, turbine in board.turbines {
    theirs = board.blades_of(turbine)
    if name == "A" or not board.is_complete(name) { continue }
    if (own + theirs).any(blade => blade.stage == :installed) { continue }
    if theirs.any(blade => blade.is_damaged()) { continue }
    if not sound.all(a => sound.all(b => agree(a, b))) { continue }
    given = own.map(it => Swap { serial: it.serial, to: if sound.has(it) { name } else { none } })
    trades.push(given + theirs.map(blade => Swap { serial: blade.serial, to: "A" }))
  }

  trades
}

fn is_same_chain(a: [Swap], b: [Swap]) -> Bool { a.size == b.size and a.all(swap => b.has(swap)) }

// The ranks of the best three that refill every set, without any that moves all of a better one's
// blades.
fn best_that_refill(ranked: [(Disruption, List<Swap>)]) -> List<Disruption> {
  var ranks = List<Disruption>(), kept = List<List<Swap>>()
  for (rank, swaps) in ranked.sorted_by(it => it.0) {
    if rank.sets_left_short > 0 or kept.size == 3 { break }
    if kept.any(better => better.all(swap => swaps.any(it => it.serial == swap.serial))) {
      continue
    }

    ranks.push(rank)
    kept.push(swaps)
  }

  ranks
}

// A chain's rank is at least this, which is far quicker to work out.
fn rank_floor(board: Board, swaps: [Swap]) -> Disruption {
  left_short = board.turbines.count((name, turbine) => {
    swaps.count(it => turbine.serials.has(it.serial)) > swaps.count(it => it.to == name)
  })

  past_yard = swaps.count(it => board.blades.get(it.serial)?.stage is some(:road | :tower))
  Disruption { sets_left_short: left_short, blades_past_yard: past_yard, blades_moved: swaps.size }
}

// No chain that ranks after this could be the first option, or among the best three that refill.
fn last_rank_that_matters(ranks: [Disruption]) -> Disruption {
  if ranks.get(2) is some(third) and third.sets_left_short == 0 { return third }
  first = ranks.first() else return Disruption { sets_left_short: Int.max_value() }
  if first.sets_left_short == 0 { Disruption { sets_left_short: 1 } } else { first }
}

fn compare_with_every_chain(board: Board) {
  options = find_regroupings(board, target_of(board), day(0)).options
  ranks = options.map(option => disruption(option) else panic("an option has to help A"))
  chains = all_chains(board) + all_trades(board)
  last = last_rank_that_matters(ranks)
  rivals = chains.filter(swaps => rank_floor(board, swaps) <= last)
  ranked = rivals.filter_map(swaps => (try disruption(Proposal(board, swaps)), swaps))
  expect ranks.first() == ranked.map(it => it.0).min()
  expect ranks == ranks.sorted()
  expect ranks.filter(rank => rank.sets_left_short == 0) == best_that_refill(ranked)
  expect options.all(option => chains.any(chain => is_same_chain(chain, option.swaps)))
  expect options.all(option => option.after.is_approved("A"))
}

// A slip may show on only one board in a hundred, so this many are always tried.
const fixed_boards = 2000

test "the first option is the best of every chain, whatever is wrong with the set" {
  set_time_limit(10m)
  compare_with_every_chain(troubled_board(each(0..fixed_boards)))
}

test "the options are still the best where one chain displaces several" {
  compare_with_every_chain(troubled_board(27_943))
}

test "the first option is the best of every chain on new boards too" (seed: Int) {
  set_time_limit(5m)
  compare_with_every_chain(troubled_board(seed))
}

const fixed_ladders = 1000

test "the first option is the best of every chain where few blades match" {
  set_time_limit(10m)
  compare_with_every_chain(ladder_board(each(0..fixed_ladders)))
}

test "on those boards, the first option takes detours of every kind" {
  set_time_limit(120s)
  var sends_to_spares = 0, trades = 0, gives_back = 0
  for seed in 0..fixed_ladders {
    board = ladder_board(seed)
    option = find_regroupings(board, target_of(board), day(0)).options.first() else continue
    if option.swaps.count(swap => swap.to is not none) > most_swaps { continue }
    moves = option.hauls().map(haul => (haul.from?.name else "", haul.to?.name else ""))
    others = moves.filter(((from, to)) => from is not "A" | "" and to != "A")
    if others.any(((_, to)) => to == "") { sends_to_spares += 1 }
    if others.any(((from, to)) => others.has((to, from))) { trades += 1 }
    if moves.any(((_, to)) => option.left_incomplete.any(name => name == to)) { gives_back += 1 }
  }

  expect sends_to_spares >= 10 and trades >= 10 and gives_back >= 10
}

test "the boards have sets to mend of every kind" {
  set_time_limit(120s)
  var mended = List<Outlook>()
  for seed in 0..fixed_boards {
    board = troubled_board(seed)
    if not find_regroupings(board, target_of(board), day(0)).options.is_empty() {
      mended.push(forecast.outlook(board, target_of(board), day(0)))
    }
  }

  kinds: List<Outlook> = [:short(3), :short(2), :short(1), :unbalanced, :damaged, :late(1)]
  for kind in kinds { expect mended.count(outlook => outlook == kind) >= 10 }
}

test "a search that's cut short has tried every chain of the length that it reports" (seed: Int) {
  set_time_limit(10m)
  board = each(troubled_board(seed), ladder_board(seed))
  ranked = all_chains(board).filter_map(swaps => {
    (swaps.count(swap => swap.to is not none), try disruption(Proposal(board, swaps)))
  })

  for effort in [10, 30, 100, 300] {
    findings = find_regroupings(board, target_of(board), day(0), effort: effort)
    for (length, rank) in ranked {
      if length > findings.longest_tried { continue }
      first = findings.options.first()
      expect first is some(option) and disruption(option) is some(found) and found <= rank
    }
  }
}

test "every trade is tried, however little effort is left for chains" {
  set_time_limit(120s)
  board = troubled_board(each(0..fixed_boards))
  least =
    all_trades(board).filter_map(swaps => disruption(Proposal(board, swaps))).min() else return
  first = find_regroupings(board, target_of(board), day(0), effort: 0).options.first()
  expect first is some(option) and disruption(option) is some(found) and found <= least
}
