// Looks for short chains of swaps that mend a set. The set gives up the blades that are in its way,
// and takes others that match the ones it keeps. Each set that gave a blade is then refilled in the
// same way, until the chain ends at a spare or at a blade that the first set gave up. Chains that
// take a detour are tried after those plain ones. Trades of one whole set for another take more
// swaps, but there are few enough of them to try them all.
//
// Nothing here is trusted. Every chain is turned into a Proposal, which keeps the rules.
import time
import ./board { Board, Turbine }
import ./chains { Chain, longest_chain }
import ./detours
import ./pool { Pool }
import ./proposal { Proposal }
import ./shortlist { Cost, Entry, Shortlist }
import ./trades { whole_set_trades }

const options_wanted = 3

// How many partial chains a search looks at before it settles for the shorter ones. On a large
// board, a change to this or to the two divisors can change the options.
const usual_effort = 20_000

// The page searches after every change, so what's less likely to be chosen gets a fraction of that
// effort. Chains with detours get a quarter as much as plain ones.
const detour_divisor = 4

// Chains that leave a set short get a quarter of each allowance, if they can only be runners-up.
const runner_up_divisor = 4

// Every trade, and every chain of up to `longest_tried` swaps, that could have been the first
// option was considered.
pub data Findings { options: List<Proposal>, longest_tried: Int }

// The least disruptive ways to mend a set, best first. Those that refill every set come before
// those that leave one short.
pub fn find_regroupings(
  board: Board,
  target: Turbine,
  today: time.Date,
  effort: Int = usual_effort,
) -> Findings {
  pool = Pool(board, target, today)
  whole = run_search(pool, options_wanted, Effort.of(effort))
  room_left = max(1, options_wanted - whole.entries.size)
  borrowing = run_search(pool, room_left, effort_to_borrow(effort, whole), leaves_short: true)
  best = merge(whole, borrowing)
  Findings {
    options: best.entries.map(entry => propose(board, target, entry)),
    longest_tried: best.longest_tried,
  }
}

// There are far more chains with detours, so plain ones have an allowance that those can't use up.
data Effort { plain: Int, detours: Int }

fn Effort.of(plain: Int) -> Effort { Effort { plain, detours: plain / detour_divisor } }

// The effort for chains that leave a set short, once those that refill every set have been tried.
fn effort_to_borrow(effort: Int, whole: Outcome) -> Effort {
  reduced = Effort.of(effort / runner_up_divisor)
  if not whole.entries.is_empty() { return reduced }

  // One of these will be the first option. So plain ones get any more that the first search left,
  // and detours get as much as they did there.
  Effort { plain: max(reduced.plain, whole.plain_effort_left), detours: Effort.of(effort).detours }
}

// A chain that leaves a set short comes first only if no other was found, so only then does it
// matter how far the search for those got.
fn merge(whole: Outcome, borrowing: Outcome) -> Outcome {
  var merged = copy whole
  for entry in borrowing.entries {
    if merged.entries.all(better => entry.cost.is_alternative_to(better.cost)) {
      merged.entries.push(entry)
    }
  }

  if whole.entries.is_empty() {
    merged.longest_tried = min(whole.longest_tried, borrowing.longest_tried)
  }

  merged
}

fn propose(board: Board, target: Turbine, entry: Entry) -> Proposal {
  Proposal(board, entry.swaps, mended: target.name) catch refusal {
    panic("the search broke a rule of the board: {refusal}")
  }
}

data Outcome { entries: List<Entry>, longest_tried: Int, plain_effort_left: Int }

fn run_search(pool: Pool, wanted: Size, effort: Effort, leaves_short: Bool = false) -> Outcome {
  trades = whole_set_trades(pool).filter(trade => trade.leaves_short() == leaves_short)
  openings = chains.openings(pool).filter(opening => leaves_short or opening.could_refill(pool))
  plain_openings = openings.map(it => if leaves_short { it } else { it.with_distances(pool) })
  var plain = Search { leaves_short, takes_detours: false, effort_left: effort.plain }
  var roundabout = Search { leaves_short, takes_detours: true, effort_left: effort.detours }
  var best = Shortlist(wanted)
  loop {
    times_freed = best.times_freed
    for trade in trades { best.offer(trade.finish(pool)) }
    plain.try_each_length(pool, edit best, plain_openings)
    roundabout.try_each_length(pool, edit best, openings)

    // One chain can displace several, and so make room for some that were passed over.
    if best.times_freed == times_freed { break }
  }

  Outcome {
    entries: best.entries,
    longest_tried: min(plain.longest_tried, roundabout.longest_tried),
    plain_effort_left: plain.effort_left,
  }
}

// A search for one kind of chain.
data Search { leaves_short: Bool, takes_detours: Bool, effort_left: Int, longest_tried: Int = 0 }

// Tries every length in turn, so that running out of effort loses only the longest chains.
fn Search.try_each_length(edit self, pool: Pool, edit best: Shortlist, openings: [Chain]) {
  for length in 1..=longest_chain {
    @try_cheapest_first(pool, edit best, openings, length)
    if @effort_left < 0 { return }
    @longest_tried = max(@longest_tried, length)
  }
}

// A cheap chain that's found early rules out most others, and is in hand if the effort runs out.
fn Search.try_cheapest_first(
  edit self,
  pool: Pool,
  edit best: Shortlist,
  chains: [Chain],
  links_left: Int,
) {
  @effort_left -= chains.size
  var ranked = List<(Cost, Size)>()
  for position, chain in chains {
    if @bound_on(pool, chain) is some(cost) { ranked.push((cost, position)) }
  }

  for (cost, position) in ranked.sorted() {
    if @effort_left < 0 or not best.has_room_for(cost) { return }
    @extend(pool, edit best, chains[position], links_left)
  }
}

// No chain of this search's kind that grows from this one costs less.
fn Search.bound_on(self, pool: Pool, chain: Chain) -> Cost? {
  if not @takes_detours { return chain.least_cost(pool) }
  detours.least_with_detour(pool, chain, leaves_short: @leaves_short)
}

fn Search.extend(edit self, pool: Pool, edit best: Shortlist, chain: Chain, links_left: Int) {
  set = chain.to_fill.get(chain.settled) else {
    if @leaves_short == chain.leaves_short() and detours.may_end(pool, chain) {
      best.offer(chain.finish(pool))
    }

    if @takes_detours and links_left > 0 {
      longer = detours.rehomings(pool, chain, links_left)
      @try_cheapest_first(pool, edit best, longer, links_left - 1)
    }

    return
  }

  if chain.gaps_in(pool, set) > 0 {
    @try_cheapest_first(pool, edit best, @next_links(pool, chain, set, links_left), links_left - 1)
  } else if chain.settle(pool, set) is some(next) {
    ways: List<Chain> = if @takes_detours {
      detours.releases(pool, next, links_left)
    } else {
      [next]
    }

    @try_cheapest_first(pool, edit best, ways, links_left)
  }
}

// Each way to give the set one more blade, that leaves enough links to end the chain.
fn Search.next_links(self, pool: Pool, chain: Chain, set: Size, links_left: Int) -> List<Chain> {
  // Each gap that has to be filled needs a link of its own, and so does a detour.
  spoken_for = chain.open_gaps(pool) + if @takes_detours and not chain.has_detour { 1 } else { 0 }
  if spoken_for > links_left { return [] }
  members = chain.members(pool, set)
  var longer = List<Chain>()

  // Taking a blade that needs replacing only moves the gap, so there has to be a link to spare.
  has_link_to_spare = spoken_for < links_left
  choices = if has_link_to_spare or @leaves_short {
    pool.all_blades()
  } else {
    chain.loose_blades(pool)
  }

  for blade in choices {
    if blade < chain.first_choice { continue }
    if chain.links_after is some(needed) and needed[blade] >= links_left { continue }
    if not pool.fits(blade, members) or not chain.is_free(pool, blade) { continue }
    if has_link_to_spare or not chain.needs_replacing(pool, blade) {
      longer.push(chain.link(pool, blade, set))
    }

    if @leaves_short and chain.may_leave_short(pool, blade) {
      longer.push(chain.link(pool, blade, set, leaves_short: true))
    }
  }

  longer
}
