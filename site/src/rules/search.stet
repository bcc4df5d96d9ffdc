// Looks for short chains of swaps that mend a set. The set gives up the blades that are in its way,
// and takes others that match the ones it keeps. Each set that gave a blade is then refilled in the
// same way, until the chain ends at a spare or at a blade that the first set gave up.
//
// Nothing here is trusted. Every chain is turned into a Proposal, which keeps the rules.
import time
import ./blades { Blade, Tolerance }
import ./board { Board, Turbine, set_size }
import ./forecast { Outlook }
import ./proposal { Proposal, Swap }
import ./shortlist { Cost, Entry, Shortlist }

// The most blades that a chain puts into sets.
pub const longest_chain = 4

const options_wanted = 3

// How many partial chains a search looks at before it settles for the shorter ones.
const usual_effort = 20_000

// Every chain that refills all its sets was considered, up to the length `longest_tried`.
pub data Findings { options: List<Proposal>, longest_tried: Int }

// The least disruptive ways to mend a set, best first. Those that refill every set come before
// those that leave one short.
pub fn find_regroupings(
  board: Board,
  target: Turbine,
  today: time.Date,
  effort: Int = usual_effort,
) -> Findings {
  pool = Pool(board, target, today)
  whole = pool.search(options_wanted, effort)
  room_left = max(1, options_wanted - whole.best.entries.size)
  borrowing = pool.search(room_left, effort / 4, leaves_short: true)

  var entries = copy whole.best.entries
  for entry in borrowing.best.entries {
    if entries.all(better => entry.cost.is_alternative_to(better.cost)) { entries.push(entry) }
  }

  options = entries.map(entry => {
    Proposal(board, entry.swaps, mended: target.name) catch refusal {
      panic("the search broke a rule of the board: {refusal}")
    }
  })

  Findings { options, longest_tried: whole.longest_tried }
}

// The blades and sets of one model, which the search knows by their positions in these lists.
data Pool {
  board: Board,
  today: time.Date,
  tolerance: Tolerance,
  blades: List<Blade>,
  homes: List<Size?>,
  sets: List<PoolSet>,
  target: Size,
}

data PoolSet { turbine: Turbine, members: List<Size>, outlook: Outlook, urgency: Int }

fn Pool.new(board: Board, target: Turbine, today: time.Date) -> Pool {
  blades = board.blades.values().filter(blade => blade.model == target.model)
  turbines = board.turbines.values().filter(turbine => turbine.model == target.model)
  sets = turbines.map(turbine => PoolSet {
    turbine,
    members: turbine.serials.filter_map(serial => blades.find_where(it => it.serial == serial)),
    outlook: forecast.outlook(board, turbine, today),
    urgency: turbines.count(other => other.install_on > turbine.install_on),
  })

  Pool {
    board,
    today,
    tolerance: board.tolerance_of(target),
    homes: blades.map(blade => turbines.find_where(it => it.serials.has(blade.serial))),
    blades,
    sets,
    target: turbines.find_where(it => it.name == target.name) else panic("no such turbine"),
  }
}

data Link { blade: Size, set: Size }

// Sets are filled in the order of `touched`, where the first `settled` of them are done with.
data Chain {
  released: List<Size>,
  links: List<Link> = [],
  touched: List<Size>,
  settled: Size = 0,
  cost: Cost = Cost {},
  // For each blade, the fewest more links that could refill its set once it's taken.
  links_after: Frozen<List<Int>>? = none,
}

fn Chain.has_placed(self, blade: Size) -> Bool { @links.any(link => link.blade == blade) }

data Search { best: Shortlist, leaves_short: Bool, effort_left: Int, longest_tried: Int = 0 }

// Tries every length in turn, so that running out of effort loses only the longest chains.
fn Pool.search(self, wanted: Size, effort: Int, leaves_short: Bool = false) -> Search {
  var search = Search { best: Shortlist(wanted), leaves_short, effort_left: effort }
  openings = if leaves_short {
    @openings()
  } else {
    @openings().filter_map(it => @for_refilling(it))
  }

  for length in 1..=longest_chain {
    for opening in openings { @extend(edit search, opening, length) }
    if search.effort_left < 0 { break }
    search.longest_tried = length
  }

  search
}

// Each way for the target to give up blades, so that those it keeps are sound and agree.
fn Pool.openings(self) -> List<Chain> {
  members = @sets[@target].members
  subsets(members.filter(blade => not @blades[blade].is_installed())).filter_map(released => {
    kept = members.filter(blade => not released.has(blade))
    if not kept.all(blade => not @blades[blade].is_damaged() and @fits(blade, kept)) { return none }
    var chain = Chain { released, touched: [@target] }
    for blade in released { @count_move(edit chain.cost, blade) }
    chain
  })
}

// Readies an opening for chains that refill every set. It's none if there are too few loose blades.
fn Pool.for_refilling(self, opening: Chain) -> Chain? {
  var loose = List<Size>()
  for position, blade in @blades {
    if @is_loose(opening, position) and not blade.is_damaged() { loose.push(position) }
  }

  gaps = @gaps_in(opening, @target)
  if loose.size < gaps { return none }

  // With several gaps a set can lose two blades at once, which the distances don't allow for.
  if gaps != 1 { return opening }
  Chain { ..opening, links_after: Frozen.of(@distances_from(loose)) }
}

// Works back from the loose blades to those that they could replace, and so on. This lets the
// search skip every chain that couldn't end in time, which on a large board is nearly all of them.
fn Pool.distances_from(self, loose: [Size]) -> List<Int> {
  var distances = List.filled(@blades.size, longest_chain)
  var reached: List<Size> = loose
  for distance in 0..longest_chain {
    for blade in reached { distances[blade] = distance }
    var next = List<Size>()
    for set in @sets {
      for blade in set.members {
        if distances[blade] < longest_chain { continue }
        others = set.members.filter(other => other != blade)
        if reached.any(it => not others.has(it) and @fits(it, others)) { next.push(blade) }
      }
    }

    reached = next
  }

  distances
}

fn subsets(items: [Size]) -> List<List<Size>> {
  var found: List<List<Size>> = [[]]
  for item in items { found += found.map(subset => subset + [item]) }
  found
}

fn Pool.extend(self, edit search: Search, chain: Chain, links_left: Int) {
  search.effort_left -= 1
  if search.effort_left < 0 or not search.best.has_room_for(chain.cost) { return }
  set = chain.touched.get(chain.settled) else {
    if search.leaves_short == (chain.cost.sets_left_short > 0) { search.best.offer(@finish(chain)) }
    return
  }

  if @gaps_in(chain, set) == 0 {
    if @settle(chain, set) is some(next) { @extend(edit search, next, links_left) }
    return
  }

  if search.leaves_short and @may_leave_short(chain, set) {
    @extend(edit search, @leave_short(chain, set), links_left)
  }

  @try_each_blade(edit search, chain, set, links_left)
}

fn Pool.try_each_blade(self, edit search: Search, chain: Chain, set: Size, links_left: Int) {
  // Each gap that has to be filled needs a link of its own.
  last_to_fill = if search.leaves_short { chain.settled } else { chain.touched.size - 1 }
  gaps = chain.touched[chain.settled..last_to_fill + 1].sum(other => @gaps_in(chain, other))
  if gaps > links_left { return }

  // Taking a blade from a set only moves the gap, so the last links have to be of loose blades.
  needs_loose = gaps == links_left and not search.leaves_short
  members = @members(chain, set)

  // A set takes its blades in the pool's order, so that no choice is tried twice.
  first = chain.links.last_where(link => link.set == set).map(link => link.blade + 1) else 0
  for blade in first..@blades.size {
    if needs_loose and not @is_loose(chain, blade) { continue }
    if chain.links_after is some(needed) and needed[blade] >= links_left { continue }
    if @fits(blade, members) and @is_free(chain, blade) {
      @extend(edit search, @link(chain, blade, set), links_left - 1)
      if search.effort_left < 0 { return }
    }
  }
}

fn Pool.is_loose(self, chain: Chain, blade: Size) -> Bool {
  @homes[blade] is none or chain.released.has(blade)
}

// The target is filled to three blades, and any other set to as many as it had.
fn Pool.gaps_in(self, chain: Chain, set: Size) -> Int {
  wanted = if set == @target { set_size } else { @sets[set].members.size }
  wanted - @members(chain, set).size
}

// The blades that a set has at this point in the chain.
fn Pool.members(self, chain: Chain, set: Size) -> List<Size> {
  kept = @sets[set].members.filter(
    blade => not chain.released.has(blade) and not chain.has_placed(blade)
  )
  kept + chain.links.filter(link => link.set == set).map(link => link.blade)
}

fn Pool.fits(self, blade: Size, members: [Size]) -> Bool {
  members.all(member => @tolerance.allows(@blades[blade].balance, @blades[member].balance))
}

// Whether the set that's being filled may take this blade.
fn Pool.is_free(self, chain: Chain, blade: Size) -> Bool {
  if @blades[blade].is_installed() or @blades[blade].is_damaged() { return false }
  if chain.has_placed(blade) { return false }
  if chain.released.has(blade) { return chain.settled > 0 }
  home = @homes[blade] else return true
  not chain.touched[..chain.settled + 1].has(home)
}

fn Pool.link(self, chain: Chain, blade: Size, set: Size) -> Chain {
  var next = Chain { ..chain, links: chain.links + [Link { blade, set }] }
  next.cost.extra_km += @extra_km(blade, set)
  if not chain.released.has(blade) { @count_move(edit next.cost, blade) }
  if @homes[blade] is some(home) and not chain.touched.has(home) {
    next.touched.push(home)
    next.cost.urgency += @sets[home].urgency
  }

  next
}

// Adds what a refilled set's date costs. It's none if the target would be no better off.
fn Pool.settle(self, chain: Chain, set: Size) -> Chain? {
  was = @sets[set].outlook
  blades = @members(chain, set).map(member => @blades[member])
  days_late = max(0, -forecast.days_to_spare_with(@board, blades, @sets[set].turbine, @today))
  var next = Chain { ..chain, settled: chain.settled + 1 }
  if set == @target {
    if not was.is_blocked() and days_late >= was.days_late() { return none }
    if days_late > 0 { next.cost.dates_missed += 1 }
    next.cost.days_late += days_late
  } else if not was.is_blocked() {
    if days_late > 0 and was.keeps_date() { next.cost.dates_missed += 1 }
    next.cost.days_late += max(0, days_late - was.days_late())
  }

  next
}

// A rotor that's partly built is never left short, since it couldn't be finished.
fn Pool.may_leave_short(self, chain: Chain, set: Size) -> Bool {
  set != @target
    and not chain.links.any(link => link.set == set)
    and not @sets[set].members.any(member => @blades[member].is_installed())
}

fn Pool.leave_short(self, chain: Chain, set: Size) -> Chain {
  var next = Chain { ..chain, settled: chain.settled + 1 }
  next.cost.sets_left_short += 1
  if @sets[set].outlook.keeps_date() { next.cost.dates_missed += 1 }
  next
}

// The blades that were released and that no set took become spares.
fn Pool.finish(self, chain: Chain) -> Entry {
  var entry = Entry { swaps: [], cost: chain.cost }
  for blade in chain.released {
    if chain.has_placed(blade) { continue }
    entry.swaps.push(Swap { serial: @blades[blade].serial, to: none })
    entry.cost.extra_km += @extra_km(blade, none)
  }

  for link in chain.links {
    entry.swaps.push(Swap { serial: @blades[link.blade].serial, to: @sets[link.set].turbine.name })
  }

  entry
}

fn Pool.count_move(self, edit cost: Cost, blade: Size) {
  cost.blades_moved += 1
  if @blades[blade].stage.has_left_yard() { cost.blades_past_yard += 1 }
}

// A damaged blade goes back to the yard in every chain, so its trip can't tell them apart.
fn Pool.extra_km(self, blade: Size, to: Size?) -> Int {
  if @blades[blade].is_damaged() { return 0 }
  from = @homes[blade].map(home => @sets[home].turbine)
  forecast.extra_km(@board, @blades[blade], from, to.map(set => @sets[set].turbine))
}
