// Looks for short chains of swaps that mend a set. The set gives up the blades that are in its way,
// and takes others that match the ones it keeps. Each set that gave a blade is then refilled in the
// same way, until the chain ends at a spare or at a blade that the first set gave up. Chains that
// take a detour are tried after those plain ones. Trades of one whole set for another take more
// swaps, but there are few enough of them to try them all.
//
// Nothing here is trusted. Every chain is turned into a Proposal, which keeps the rules.
import time
import ./board { Board, Turbine }
import ./chains { Chain, longest_chain }
import ./detours
import ./pool { Pool }
import ./proposal { Proposal }
import ./shortlist { Cost, Entry, Shortlist }
import ./trades { whole_set_trades }

const options_wanted = 3

// How many partial chains a search looks at before it settles for the shorter ones.
const usual_effort = 20_000

// Every trade, and every chain of up to `longest_tried` swaps, that could have been the first
// option was considered.
pub data Findings { options: List<Proposal>, longest_tried: Int }

// The least disruptive ways to mend a set, best first. Those that refill every set come before
// those that leave one short.
pub fn find_regroupings(
  board: Board,
  target: Turbine,
  today: time.Date,
  effort: Int = usual_effort,
) -> Findings {
  pool = Pool(board, target, today)
  whole = run_search(pool, options_wanted, Effort { plain: effort, detours: effort / 4 })
  room_left = max(1, options_wanted - whole.entries.size)

  // A chain that leaves a set short can only come first if no other was found.
  needs_to_borrow = whole.entries.is_empty()
  share = if needs_to_borrow {
    Effort { plain: max(effort / 4, whole.plain_effort_left), detours: effort / 4 }
  } else {
    Effort { plain: effort / 4, detours: effort / 16 }
  }

  borrowing = run_search(pool, room_left, share, leaves_short: true)

  var entries = copy whole.entries
  for entry in borrowing.entries {
    if entries.all(better => entry.cost.is_alternative_to(better.cost)) { entries.push(entry) }
  }

  options = entries.map(entry => {
    Proposal(board, entry.swaps, mended: target.name) catch refusal {
      panic("the search broke a rule of the board: {refusal}")
    }
  })

  longest_tried = if needs_to_borrow {
    min(whole.longest_tried, borrowing.longest_tried)
  } else {
    whole.longest_tried
  }

  Findings { options, longest_tried }
}

// There are far more chains with detours, so plain ones have an allowance that those can't use up.
data Effort { plain: Int, detours: Int }

data Outcome { entries: List<Entry>, longest_tried: Int, plain_effort_left: Int }

fn run_search(pool: Pool, wanted: Size, effort: Effort, leaves_short: Bool = false) -> Outcome {
  trades = whole_set_trades(pool).filter(trade => trade.leaves_short() == leaves_short)
  openings = chains.openings(pool).filter(opening => leaves_short or opening.could_refill(pool))
  plain_openings = openings.map(it => if leaves_short { it } else { it.with_distances(pool) })
  var plain = Search { leaves_short, takes_detours: false, effort_left: effort.plain }
  var roundabout = Search { leaves_short, takes_detours: true, effort_left: effort.detours }
  var best = Shortlist(wanted)
  loop {
    for trade in trades { best.offer(trade.finish(pool)) }
    plain.try_each_length(pool, edit best, plain_openings)
    roundabout.try_each_length(pool, edit best, openings)

    // One chain can displace several, and so make room for some that were passed over.
    if not replace(edit best.has_freed_room, false) { break }
  }

  Outcome {
    entries: best.entries,
    longest_tried: min(plain.longest_tried, roundabout.longest_tried),
    plain_effort_left: plain.effort_left,
  }
}

// A search for one kind of chain.
data Search { leaves_short: Bool, takes_detours: Bool, effort_left: Int, longest_tried: Int = 0 }

// Tries every length in turn, so that running out of effort loses only the longest chains.
fn Search.try_each_length(edit self, pool: Pool, edit best: Shortlist, openings: [Chain]) {
  for length in 1..=longest_chain {
    @try_cheapest_first(pool, edit best, openings, length)
    if @effort_left < 0 { return }
    @longest_tried = max(@longest_tried, length)
  }
}

// A cheap chain that's found early rules out most others, and is in hand if the effort runs out.
fn Search.try_cheapest_first(
  edit self,
  pool: Pool,
  edit best: Shortlist,
  chains: [Chain],
  links_left: Int,
) {
  @effort_left -= chains.size
  var ranked = List<(Cost, Size)>()
  for position, chain in chains {
    if @least_cost(pool, chain) is some(cost) { ranked.push((cost, position)) }
  }

  for (cost, position) in ranked.sorted() {
    if @effort_left < 0 or not best.has_room_for(cost) { return }
    @extend(pool, edit best, chains[position], links_left)
  }
}

fn Search.least_cost(self, pool: Pool, chain: Chain) -> Cost? {
  if not @takes_detours { return chain.least_cost(pool) }
  detours.least_cost(pool, chain, leaves_short: @leaves_short)
}

fn Search.extend(edit self, pool: Pool, edit best: Shortlist, chain: Chain, links_left: Int) {
  set = chain.to_fill.get(chain.settled) else {
    if @leaves_short == chain.leaves_short() and detours.may_end(pool, chain) {
      best.offer(chain.finish(pool))
    }

    if @takes_detours and links_left > 0 {
      longer = detours.rehomings(pool, chain, links_left)
      @try_cheapest_first(pool, edit best, longer, links_left - 1)
    }

    return
  }

  if chain.gaps_in(pool, set) > 0 {
    @try_cheapest_first(pool, edit best, @next_links(pool, chain, set, links_left), links_left - 1)
  } else if chain.settle(pool, set) is some(next) {
    ways: List<Chain> = if @takes_detours {
      detours.releases(pool, next, links_left)
    } else {
      [next]
    }

    @try_cheapest_first(pool, edit best, ways, links_left)
  }
}

// Each way to give the set one more blade, that leaves enough links to end the chain.
fn Search.next_links(self, pool: Pool, chain: Chain, set: Size, links_left: Int) -> List<Chain> {
  // Each gap that has to be filled needs a link of its own, and so does a detour.
  spoken_for = chain.open_gaps(pool) + if @takes_detours and not chain.has_detour { 1 } else { 0 }
  if spoken_for > links_left { return [] }
  members = chain.members(pool, set)
  var longer = List<Chain>()

  // Taking a blade that needs replacing only moves the gap, so there has to be a link to spare.
  has_link_to_spare = spoken_for < links_left
  choices = if has_link_to_spare or @leaves_short {
    pool.all_blades()
  } else {
    chain.loose_blades(pool)
  }

  for blade in choices {
    if blade < chain.first_choice { continue }
    if chain.links_after is some(needed) and needed[blade] >= links_left { continue }
    if not pool.fits(blade, members) or not chain.is_free(pool, blade) { continue }
    if has_link_to_spare or not chain.needs_replacing(pool, blade) {
      longer.push(chain.link(pool, blade, set))
    }

    if @leaves_short and chain.may_leave_short(pool, blade) {
      longer.push(chain.link(pool, blade, set, leaves_short: true))
    }
  }

  longer
}
