// The steps from which a chain of swaps is built, and what each adds to its cost.
import time
import ./blades { Blade, Tolerance }
import ./board { Board, Turbine, set_size }
import ./forecast { Outlook }
import ./proposal { Swap }
import ./shortlist { Cost, Entry }

// The most blades that a chain puts into sets.
pub const longest_chain = 4

// The blades and sets of one model, which the search knows by their positions in these lists.
pub data Pool {
  board: Board,
  today: time.Date,
  tolerance: Tolerance,
  blades: List<Blade>,
  homes: List<Size?>,
  sets: List<PoolSet>,
  target: Size,
}

pub data PoolSet { turbine: Turbine, members: List<Size>, outlook: Outlook, urgency: Int }

pub fn Pool.new(board: Board, target: Turbine, today: time.Date) -> Pool {
  blades = board.blades.values().filter(blade => blade.model == target.model)
  turbines = board.turbines.values().filter(turbine => turbine.model == target.model)
  sets = turbines.map(turbine => PoolSet {
    turbine,
    members: turbine.serials.filter_map(serial => blades.find_where(it => it.serial == serial)),
    outlook: forecast.outlook(board, turbine, today),
    urgency: turbines.count(other => other.install_on > turbine.install_on),
  })

  Pool {
    board,
    today,
    tolerance: board.tolerance_of(target),
    homes: blades.map(blade => turbines.find_where(it => it.serials.has(blade.serial))),
    blades,
    sets,
    target: turbines.find_where(it => it.name == target.name) else panic("no such turbine"),
  }
}

pub data Link { blade: Size, set: Size }

// Sets are filled in the order of `to_fill`, where the first `settled` of them are done with. Each
// other set that has given a blade is in `left_short`.
pub data Chain {
  released: List<Size>,
  links: List<Link> = [],
  to_fill: List<Size>,
  settled: Size = 0,
  left_short: List<Size> = [],
  cost: Cost = Cost {},
  // For each blade, the fewest more links that could refill its set once it's taken.
  links_after: Frozen<List<Int>>? = none,
}

fn Chain.has_placed(self, blade: Size) -> Bool { @links.any(link => link.blade == blade) }
fn Chain.has_touched(self, set: Size) -> Bool { @to_fill.has(set) or @left_short.has(set) }

// Each way for the target to give up blades, so that those it keeps are sound and agree.
pub fn Pool.openings(self) -> List<Chain> {
  members = @sets[@target].members
  subsets(members.filter(blade => not @blades[blade].is_installed())).filter_map(released => {
    kept = members.filter(blade => not released.has(blade))
    if not kept.all(blade => not @blades[blade].is_damaged() and @fits(blade, kept)) { return none }
    @opening(released)
  })
}

fn Pool.opening(self, released: [Size]) -> Chain {
  var chain = Chain { released, to_fill: [@target] }
  for blade in released { @count_move(edit chain.cost, blade) }
  chain
}

// Each way for the target to take the whole of another set, and give it all of its own sound
// blades.
pub fn Pool.trades(self) -> List<Chain> {
  own = @sets[@target].members
  sound = own.filter(blade => not @blades[blade].is_damaged())
  if @is_being_built(@target) or not sound.all(blade => @fits(blade, sound)) { return [] }
  leaves_short = sound.size < set_size
  var trades = List<Chain>()
  for set, other in @sets {
    if set == @target or other.outlook.is_blocked() or @is_being_built(set) { continue }
    var chain = @opening(own)
    for blade in other.members {
      chain = @link(chain, blade, @target, leaves_short: leaves_short)
    }

    chain = @settle(chain, @target) else continue
    for blade in sound { chain = @link(chain, blade, set) }
    trades.push(if leaves_short { chain } else { @settle(chain, set) else continue })
  }

  trades
}

fn Pool.is_being_built(self, set: Size) -> Bool {
  @sets[set].members.any(member => @blades[member].is_installed())
}

// Readies an opening for chains that refill every set. It's none if there are too few loose blades.
pub fn Pool.for_refilling(self, opening: Chain) -> Chain? {
  var loose = List<Size>()
  for position, blade in @blades {
    if @is_loose(opening, position) and not blade.is_damaged() { loose.push(position) }
  }

  gaps = @gaps_in(opening, @target)
  if loose.size < gaps { return none }

  // With several gaps a set can lose two blades at once, which the distances don't allow for.
  if gaps != 1 { return opening }
  Chain { ..opening, links_after: Frozen.of(@distances_from(loose)) }
}

// Works back from the loose blades to those that they could replace, and so on. This lets the
// search skip every chain that couldn't end in time, which on a large board is nearly all of them.
fn Pool.distances_from(self, loose: [Size]) -> List<Int> {
  var distances = List.filled(@blades.size, longest_chain)
  var reached: List<Size> = loose
  for distance in 0..longest_chain {
    for blade in reached { distances[blade] = distance }
    var next = List<Size>()
    for set in @sets {
      for blade in set.members {
        if distances[blade] < longest_chain { continue }
        others = set.members.filter(other => other != blade)
        if reached.any(it => not others.has(it) and @fits(it, others)) { next.push(blade) }
      }
    }

    reached = next
  }

  distances
}

fn subsets(items: [Size]) -> List<List<Size>> {
  var found: List<List<Size>> = [[]]
  for item in items { found += found.map(subset => subset + [item]) }
  found
}

// Whether taking this blade would open a gap that has to be filled.
pub fn Pool.needs_replacing(self, chain: Chain, blade: Size) -> Bool {
  home = @homes[blade] else return false
  not chain.released.has(blade) and not chain.left_short.has(home)
}

fn Pool.is_loose(self, chain: Chain, blade: Size) -> Bool {
  @homes[blade] is none or chain.released.has(blade)
}

// The target is filled to three blades, and any other set to as many as it had.
pub fn Pool.gaps_in(self, chain: Chain, set: Size) -> Int {
  wanted = if set == @target { set_size } else { @sets[set].members.size }
  wanted - @members(chain, set).size
}

// The blades that a set has at this point in the chain.
pub fn Pool.members(self, chain: Chain, set: Size) -> List<Size> {
  kept = @sets[set].members.filter(
    blade => not chain.released.has(blade) and not chain.has_placed(blade)
  )
  kept + chain.links.filter(link => link.set == set).map(link => link.blade)
}

pub fn Pool.fits(self, blade: Size, members: [Size]) -> Bool {
  members.all(member => @tolerance.allows(@blades[blade].balance, @blades[member].balance))
}

// Whether the set that's being filled may take this blade.
pub fn Pool.is_free(self, chain: Chain, blade: Size) -> Bool {
  if @blades[blade].is_installed() or @blades[blade].is_damaged() { return false }
  if chain.has_placed(blade) { return false }
  if chain.released.has(blade) { return chain.settled > 0 }
  home = @homes[blade] else return true

  // A set that's short anyway can give again. One that has been refilled has to stay that way.
  not chain.to_fill[..chain.settled + 1].has(home)
}

// Gives the blade to the set. The set that it came from is refilled later, unless it's left short.
pub fn Pool.link(self, chain: Chain, blade: Size, set: Size, leaves_short: Bool = false) -> Chain {
  var next = Chain { ..chain, links: chain.links + [Link { blade, set }] }
  next.cost.extra_km += @extra_km(blade, set)
  if not chain.released.has(blade) { @count_move(edit next.cost, blade) }
  if chain.left_short.has(set) { next.cost.blades_missing -= 1 }
  home = @homes[blade] else return next
  if not chain.has_touched(home) {
    next.cost.urgency += @sets[home].urgency
    if leaves_short { @leave_short(edit next, home) } else { next.to_fill.push(home) }
  }

  if next.left_short.has(home) { next.cost.blades_missing += 1 }
  next
}

// Adds what a refilled set's date costs. It's none if the target would be no better off.
pub fn Pool.settle(self, chain: Chain, set: Size) -> Chain? {
  was = @sets[set].outlook
  blades = @members(chain, set).map(member => @blades[member])
  days_late = max(0, -forecast.days_to_spare_with(@board, blades, @sets[set].turbine, @today))
  var next = Chain { ..chain, settled: chain.settled + 1 }
  if set == @target {
    if not was.is_blocked() and days_late >= was.days_late() { return none }
    if days_late > 0 { next.cost.dates_missed += 1 }
    next.cost.days_late += days_late
  } else if not was.is_blocked() {
    if days_late > 0 and was.keeps_date() { next.cost.dates_missed += 1 }
    next.cost.days_late += max(0, days_late - was.days_late())
  }

  next
}

// No chain that grows from this one costs less, since a set is at least as late as the blades that
// it has so far. It's none if those already keep the target from being any better off.
pub fn Pool.least_cost(self, chain: Chain) -> Cost? {
  set = chain.to_fill.get(chain.settled) else return chain.cost
  var cost = (try @settle(chain, set)).cost
  if set == @target { cost.blades_moved += @gaps_in(chain, set) }
  cost
}

// Whether to leave a set short is decided as it gives its first blade. A rotor that's partly built
// never is, since it couldn't be finished.
pub fn Pool.may_leave_short(self, chain: Chain, blade: Size) -> Bool {
  home = @homes[blade] else return false
  not chain.has_touched(home) and not @is_being_built(home)
}

fn Pool.leave_short(self, edit chain: Chain, set: Size) {
  chain.left_short.push(set)
  chain.cost.sets_left_short += 1
  chain.cost.urgency_left_short += @sets[set].urgency
  if @sets[set].outlook.keeps_date() { chain.cost.dates_missed += 1 }
}

// The blades that were released and that no set took become spares.
pub fn Pool.finish(self, chain: Chain) -> Entry {
  var entry = Entry { swaps: [], cost: chain.cost }
  for blade in chain.released {
    if chain.has_placed(blade) { continue }
    entry.swaps.push(Swap { serial: @blades[blade].serial, to: none })
    entry.cost.extra_km += @extra_km(blade, none)
  }

  for link in chain.links {
    entry.swaps.push(Swap { serial: @blades[link.blade].serial, to: @sets[link.set].turbine.name })
  }

  entry
}

fn Pool.count_move(self, edit cost: Cost, blade: Size) {
  cost.blades_moved += 1
  if @blades[blade].stage.has_left_yard() { cost.blades_past_yard += 1 }
}

// A damaged blade goes back to the yard in every chain, so its trip can't tell them apart.
fn Pool.extra_km(self, blade: Size, to: Size?) -> Int {
  if @blades[blade].is_damaged() { return 0 }
  from = @homes[blade].map(home => @sets[home].turbine)
  forecast.extra_km(@board, @blades[blade], from, to.map(set => @sets[set].turbine))
}
