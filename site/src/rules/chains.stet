// The steps from which a chain of swaps is built, and what each adds to its cost.
import time
import ./blades { Blade, Tolerance }
import ./board { Board, Turbine, set_size }
import ./forecast { Outlook }
import ./proposal { Swap }
import ./shortlist { Cost, Entry }

// The most blades that a chain puts into sets.
pub const longest_chain = 4

// The blades and sets of one model, which the search knows by their positions in these lists.
pub data Pool {
  tolerance: Tolerance,
  blades: List<Blade>,
  homes: List<Size?>,
  spares: List<Size>,
  sets: List<PoolSet>,
  target: Size,
  // For each site, and then for each blade.
  trips: List<List<Trip>>,
  km_to_spares: List<Int>,
}

pub data PoolSet {
  turbine: Turbine,
  members: List<Size>,
  outlook: Outlook,
  urgency: Int,
  site: Size,
  days_left: Int,
}

pub data Trip { days: Int, extra_km: Int }

pub fn Pool.new(board: Board, target: Turbine, today: time.Date) -> Pool {
  blades = board.blades.values().filter(blade => blade.model == target.model)
  turbines = board.turbines.values().filter(turbine => turbine.model == target.model)

  // A trip is the same to any turbine of a site, so the first stands for them all.
  firsts = board.sites.keys().filter_map(site => turbines.first_where(it => it.site == site))
  sets = turbines.map(turbine => PoolSet {
    turbine,
    members: turbine.serials.filter_map(serial => blades.find_where(it => it.serial == serial)),
    outlook: forecast.outlook(board, turbine, today),
    urgency: turbines.count(other => other.install_on > turbine.install_on),
    site: firsts.find_where(it => it.site == turbine.site) else panic("its site is on the board"),
    days_left: time.days_between(today, turbine.install_on),
  })

  var homes = List<Size?>.filled(blades.size, none)
  for position, set in sets {
    for member in set.members { homes[member] = position }
  }

  positions = List.filled_by(blades.size, at => Size(at))
  owners = homes.map(home => home.map(set => turbines[set]))
  Pool {
    tolerance: board.tolerance_of(target),
    trips: firsts.map(first => positions.map(at => Trip {
      days: forecast.days_to_arrive(board, blades[at], first.site, today),
      extra_km: forecast.extra_km(board, blades[at], owners[at], copy first),
    })),
    km_to_spares: positions.map(at => forecast.extra_km(board, blades[at], owners[at], none)),
    spares: positions.filter(at => homes[at] is none),
    homes,
    blades,
    sets,
    target: turbines.find_where(it => it.name == target.name) else panic("no such turbine"),
  }
}

pub data Link { blade: Size, set: Size }

// Sets are filled in the order of `to_fill`, where the first `settled` of them are done with. Each
// other set that has given a blade is in `left_short`. A blade that's released has left its set
// before any other has taken it, and goes to the spares if none does.
pub data Chain {
  released: List<Size> = [],
  links: List<Link> = [],
  to_fill: List<Size>,
  settled: Size = 0,
  left_short: List<Size> = [],
  cost: Cost = Cost {},
  // A set takes its blades in the pool's order, so that no choice is tried twice.
  first_choice: Size = 0,
  has_detour: Bool = false,
  // For each blade, the fewest more links that could refill its set once it's taken.
  links_after: Frozen<List<Int>>? = none,
}

pub fn Chain.leaves_short(self) -> Bool { not @left_short.is_empty() }
pub fn Chain.has_placed(self, blade: Size) -> Bool { @links.any(link => link.blade == blade) }
fn Chain.has_moved(self, blade: Size) -> Bool { @released.has(blade) or @has_placed(blade) }
fn Chain.has_touched(self, set: Size) -> Bool { @to_fill.has(set) or @left_short.has(set) }

// Each way for the target to give up blades, so that those it keeps are sound and agree.
pub fn Pool.openings(self) -> List<Chain> {
  members = @sets[@target].members
  subsets(members.filter(blade => not @blades[blade].is_installed())).filter_map(released => {
    kept = members.filter(blade => not released.has(blade))
    if not kept.all(blade => not @blades[blade].is_damaged() and @fits(blade, kept)) { return none }
    @opening(released)
  })
}

fn Pool.opening(self, released: [Size]) -> Chain {
  @release(Chain { to_fill: [@target] }, released)
}

pub fn Pool.release(self, take chain: Chain, blades: [Size]) -> Chain {
  chain.released.extend(blades)
  for blade in blades { @count_move(edit chain.cost, blade) }
  chain
}

// Each way for the target to take the whole of another set, and give it all of its own sound
// blades.
pub fn Pool.trades(self) -> List<Chain> {
  own = @sets[@target].members
  sound = own.filter(blade => not @blades[blade].is_damaged())
  if @is_being_built(@target) or not sound.all(blade => @fits(blade, sound)) { return [] }
  leaves_short = sound.size < set_size
  var trades = List<Chain>()
  for set, other in @sets {
    if set == @target or other.outlook.is_blocked() or @is_being_built(set) { continue }
    var chain = @opening(own)
    for blade in other.members {
      chain = @link(chain, blade, @target, leaves_short: leaves_short)
    }

    chain = @settle(chain, @target) else continue
    for blade in sound { chain = @link(chain, blade, set) }
    trades.push(if leaves_short { chain } else { @settle(chain, set) else continue })
  }

  trades
}

fn Pool.is_being_built(self, set: Size) -> Bool {
  @sets[set].members.any(member => @blades[member].is_installed())
}

// Whether there are enough loose blades for a chain that refills every set.
pub fn Pool.could_refill(self, opening: Chain) -> Bool {
  @loose_blades(opening).size >= @gaps_in(opening, @target)
}

pub fn Pool.all_blades(self) -> List<Size> { List.filled_by(@blades.size, at => Size(at)) }

// The sound blades that are spares or have been released, in the pool's order.
pub fn Pool.loose_blades(self, chain: Chain) -> List<Size> {
  (@spares + chain.released).filter(blade => not @blades[blade].is_damaged()).sorted()
}

// Readies an opening for chains that refill every set, and have no detour.
pub fn Pool.with_distances(self, opening: Chain) -> Chain {
  // With several gaps a set can lose two blades at once, which the distances don't allow for.
  if @gaps_in(opening, @target) != 1 { return opening }
  Chain { ..opening, links_after: Frozen.of(@distances_from(@loose_blades(opening))) }
}

// Works back from the loose blades to those that they could replace, and so on. This lets the
// search skip every chain that couldn't end in time, which on a large board is nearly all of them.
fn Pool.distances_from(self, loose: [Size]) -> List<Int> {
  var distances = List.filled(@blades.size, longest_chain)
  var reached: List<Size> = loose
  for distance in 0..longest_chain {
    for blade in reached { distances[blade] = distance }
    var next = List<Size>()
    for set in @sets {
      for blade in set.members {
        if distances[blade] < longest_chain { continue }
        others = set.members.filter(other => other != blade)
        if reached.any(it => not others.has(it) and @fits(it, others)) { next.push(blade) }
      }
    }

    reached = next
  }

  distances
}

pub fn subsets(items: [Size]) -> List<List<Size>> {
  var found: List<List<Size>> = [[]]
  for item in items { found += found.map(subset => subset + [item]) }
  found
}

// Whether taking this blade would open a gap that has to be filled.
pub fn Pool.needs_replacing(self, chain: Chain, blade: Size) -> Bool {
  home = @homes[blade] else return false
  not chain.released.has(blade) and not chain.left_short.has(home)
}

// The target is filled to three blades, and any other set to as many as it had.
pub fn Pool.gaps_in(self, chain: Chain, set: Size) -> Int {
  wanted = if set == @target { set_size } else { @sets[set].members.size }
  leaving = @sets[set].members.count(blade => chain.has_moved(blade))
  wanted - @sets[set].members.size + leaving - chain.links.count(link => link.set == set)
}

// The gaps in all the sets that are still to be filled.
pub fn Pool.open_gaps(self, chain: Chain) -> Int {
  chain.to_fill[chain.settled..].sum(set => @gaps_in(chain, set))
}

// The blades of its own that a set still has.
pub fn Pool.kept(self, chain: Chain, set: Size) -> List<Size> {
  @sets[set].members.filter(blade => not chain.has_moved(blade))
}

// The blades that a set has at this point in the chain.
pub fn Pool.members(self, chain: Chain, set: Size) -> List<Size> {
  @kept(chain, set) + chain.links.filter(link => link.set == set).map(link => link.blade)
}

pub fn Pool.fits(self, blade: Size, members: [Size]) -> Bool {
  members.all(member => @tolerance.allows(@blades[blade].balance, @blades[member].balance))
}

// Whether the set that's being filled may take this blade.
pub fn Pool.is_free(self, chain: Chain, blade: Size) -> Bool {
  if @blades[blade].is_installed() or @blades[blade].is_damaged() { return false }
  if chain.has_placed(blade) { return false }
  home = @homes[blade] else return true
  if chain.released.has(blade) { return home != chain.to_fill[chain.settled] }

  // A set that's short anyway can give again. One that has been refilled has to stay that way.
  not chain.to_fill[..chain.settled + 1].has(home)
}

// Gives the blade to the set. The set that it came from is refilled later, unless it's left short.
pub fn Pool.link(
  self,
  take chain: Chain,
  blade: Size,
  set: Size,
  leaves_short: Bool = false,
) -> Chain {
  chain.links.push(Link { blade, set })
  chain.first_choice = blade + 1
  chain.cost.extra_km += @extra_km(blade, set)
  if not chain.released.has(blade) { @count_move(edit chain.cost, blade) }
  if chain.left_short.has(set) { chain.cost.blades_missing -= 1 }
  home = @homes[blade] else return chain
  if not chain.has_touched(home) {
    chain.cost.urgency += @sets[home].urgency
    if leaves_short { @leave_short(edit chain, home) } else { chain.to_fill.push(home) }
  }

  if chain.left_short.has(home) { chain.cost.blades_missing += 1 }
  chain
}

// Adds what a refilled set's date costs. It's none if the target would be no better off.
pub fn Pool.settle(self, take chain: Chain, set: Size) -> Chain? {
  chain.cost = try @cost_with_date(chain, set)
  chain.settled += 1
  chain.first_choice = 0
  chain
}

// How late a set would be with the blades that it has at this point in the chain.
fn Pool.days_late_at(self, chain: Chain, set: Size) -> Int {
  trips = @trips[@sets[set].site]
  longest = @members(chain, set).map(member => trips[member].days).max() else 0
  max(0, longest - @sets[set].days_left)
}

// The target counts all of its lateness, and any other set only what's new.
//
// Another set that was already blocked counts for nothing, on purpose, since it had no date to
// keep. So the ranking skips a delay to it, though the option's card names that delay
// (`Effect.is_delay`). README.md gives this under the order of options.
fn Pool.cost_with_date(self, chain: Chain, set: Size) -> Cost? {
  (was, days_late) = (@sets[set].outlook, @days_late_at(chain, set))
  var cost = chain.cost
  if set == @target {
    if not was.is_blocked() and days_late >= was.days_late() { return none }
    if days_late > 0 { cost.dates_missed += 1 }
    cost.days_late += days_late
  } else if not was.is_blocked() {
    if days_late > 0 and was.keeps_date() { cost.dates_missed += 1 }
    cost.days_late += max(0, days_late - was.days_late())
  }

  cost
}

// No chain that grows from this one costs less, since a set is at least as late as the blades that
// it has so far. It's none if those already keep the target from being any better off.
pub fn Pool.least_cost(self, chain: Chain) -> Cost? {
  set = chain.to_fill.get(chain.settled) else return chain.cost
  var cost = try @cost_with_date(chain, set)
  if set == @target { cost.blades_moved += @gaps_in(chain, set) }
  cost
}

// Whether to leave a set short is decided as it gives its first blade. A rotor that's partly built
// never is, since it couldn't be finished.
pub fn Pool.may_leave_short(self, chain: Chain, blade: Size) -> Bool {
  home = @homes[blade] else return false
  not chain.has_touched(home) and not @is_being_built(home)
}

fn Pool.leave_short(self, edit chain: Chain, set: Size) {
  chain.left_short.push(set)
  chain.cost.sets_left_short += 1
  chain.cost.urgency_left_short += @sets[set].urgency
  if @sets[set].outlook.keeps_date() { chain.cost.dates_missed += 1 }
}

// The blades that were released and that no set took become spares.
pub fn Pool.finish(self, chain: Chain) -> Entry {
  var entry = Entry { swaps: [], cost: chain.cost }
  for blade in chain.released {
    if chain.has_placed(blade) { continue }
    entry.swaps.push(Swap { serial: @blades[blade].serial, to: none })
    entry.cost.extra_km += @extra_km(blade, none)
  }

  for link in chain.links {
    entry.swaps.push(Swap { serial: @blades[link.blade].serial, to: @sets[link.set].turbine.name })
  }

  entry
}

fn Pool.count_move(self, edit cost: Cost, blade: Size) {
  cost.blades_moved += 1
  if @blades[blade].stage.has_left_yard() { cost.blades_past_yard += 1 }
}

// The target's damaged blades go back to the yard in every chain, so their trips can't tell one
// from another.
pub fn Pool.extra_km(self, blade: Size, to: Size?) -> Int {
  if @blades[blade].is_damaged() and @homes[blade] == @target { return 0 }
  if to is some(set) { @trips[@sets[set].site][blade].extra_km } else { @km_to_spares[blade] }
}
