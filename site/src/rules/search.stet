// Looks for short chains of swaps that mend a set. The set gives up the blades that are in its way,
// and takes others that match the ones it keeps. Each set that gave a blade is then refilled in the
// same way, until the chain ends at a spare or at a blade that the first set gave up. Trades of one
// whole set for another take more swaps, but there are few enough of them to try them all.
//
// Nothing here is trusted. Every chain is turned into a Proposal, which keeps the rules.
import time
import ./board { Board, Turbine }
import ./chains { Chain, Pool, longest_chain }
import ./proposal { Proposal }
import ./shortlist { Cost, Shortlist }

const options_wanted = 3

// How many partial chains a search looks at before it settles for the shorter ones.
const usual_effort = 20_000

// Every trade, and every chain of up to `longest_tried` swaps, that could have been the first
// option was considered.
pub data Findings { options: List<Proposal>, longest_tried: Int }

// The least disruptive ways to mend a set, best first. Those that refill every set come before
// those that leave one short.
pub fn find_regroupings(
  board: Board,
  target: Turbine,
  today: time.Date,
  effort: Int = usual_effort,
) -> Findings {
  pool = Pool(board, target, today)
  whole = run_search(pool, options_wanted, effort)
  room_left = max(1, options_wanted - whole.best.entries.size)

  // A chain that leaves a set short can only come first if no other was found.
  needs_to_borrow = whole.best.entries.is_empty()
  share = max(effort / 4, if needs_to_borrow { whole.effort_left } else { 0 })
  borrowing = run_search(pool, room_left, share, leaves_short: true)

  var entries = copy whole.best.entries
  for entry in borrowing.best.entries {
    if entries.all(better => entry.cost.is_alternative_to(better.cost)) { entries.push(entry) }
  }

  options = entries.map(entry => {
    Proposal(board, entry.swaps, mended: target.name) catch refusal {
      panic("the search broke a rule of the board: {refusal}")
    }
  })

  longest_tried = if needs_to_borrow {
    min(whole.longest_tried, borrowing.longest_tried)
  } else {
    whole.longest_tried
  }

  Findings { options, longest_tried }
}

data Search {
  best: Shortlist,
  leaves_short: Bool,
  effort_left: Int,
  longest_tried: Int = 0,
  has_freed_room: Bool = false,
}

// Tries every length in turn, so that running out of effort loses only the longest chains.
fn run_search(pool: Pool, wanted: Size, effort: Int, leaves_short: Bool = false) -> Search {
  var search = Search { best: Shortlist(wanted), leaves_short, effort_left: effort }
  openings = if leaves_short {
    pool.openings()
  } else {
    pool.openings().filter_map(it => pool.for_refilling(it))
  }

  trades = pool.trades()
  for trade in trades { search.offer(pool, trade) }

  for length in 1..=longest_chain {
    search.try_cheapest_first(pool, openings, length)
    if search.effort_left < 0 { break }
    search.longest_tried = length
  }

  // One chain can displace several, and so make room for some that were passed over.
  while replace(edit search.has_freed_room, false) and search.effort_left >= 0 {
    for trade in trades { search.offer(pool, trade) }
    search.try_cheapest_first(pool, openings, longest_chain)
  }

  search
}

// A cheap chain that's found early rules out most others, and is in hand if the effort runs out.
fn Search.try_cheapest_first(edit self, pool: Pool, chains: [Chain], links_left: Int) {
  @effort_left -= chains.size
  var ranked = List<(Cost, Size)>()
  for position, chain in chains {
    if pool.least_cost(chain) is some(cost) { ranked.push((cost, position)) }
  }

  for (cost, position) in ranked.sorted() {
    if @effort_left < 0 or not @best.has_room_for(cost) { return }
    @extend(pool, chains[position], links_left)
  }
}

fn Search.extend(edit self, pool: Pool, chain: Chain, links_left: Int) {
  set = chain.to_fill.get(chain.settled) else return @offer(pool, chain)
  if pool.gaps_in(chain, set) > 0 {
    @try_cheapest_first(pool, @next_links(pool, chain, set, links_left), links_left - 1)
  } else if pool.settle(chain, set) is some(next) {
    @try_cheapest_first(pool, [next], links_left)
  }
}

fn Search.offer(edit self, pool: Pool, chain: Chain) {
  listed = @best.entries.size
  if @leaves_short == (chain.cost.sets_left_short > 0) { @best.offer(pool.finish(chain)) }
  if @best.entries.size < listed { @has_freed_room = true }
}

// Each way to give the set one more blade, that leaves enough links to end the chain.
fn Search.next_links(self, pool: Pool, chain: Chain, set: Size, links_left: Int) -> List<Chain> {
  // Each gap that has to be filled needs a link of its own.
  gaps = chain.to_fill[chain.settled..].sum(other => pool.gaps_in(chain, other))
  if gaps > links_left { return [] }
  members = pool.members(chain, set)
  var longer = List<Chain>()

  // A set takes its blades in the pool's order, so that no choice is tried twice.
  first = chain.links.last_where(link => link.set == set).map(link => link.blade + 1) else 0
  for blade in first..pool.blades.size {
    if chain.links_after is some(needed) and needed[blade] >= links_left { continue }
    if not pool.fits(blade, members) or not pool.is_free(chain, blade) { continue }

    // Taking a blade that needs replacing only moves the gap, so there has to be a link to spare.
    if gaps < links_left or not pool.needs_replacing(chain, blade) {
      longer.push(pool.link(chain, blade, set))
    }

    if @leaves_short and pool.may_leave_short(chain, blade) {
      longer.push(pool.link(chain, blade, set, leaves_short: true))
    }
  }

  longer
}
