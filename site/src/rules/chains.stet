// The steps from which a chain of swaps is built, and what each adds to its cost.
import ./board { set_size }
import ./pool { Pool }
import ./proposal { Swap }
import ./shortlist { Cost, Entry }

// The most blades that a chain puts into sets.
pub const longest_chain = 4

pub data Link { blade: Size, set: Size }

// Sets are filled in the order of `to_fill`, where the first `settled` of them are done with. Each
// other set that has given a blade is in `left_short`. A blade that's released has left its set
// before any other has taken it, and goes to the spares if none does.
pub data Chain {
  released: List<Size> = [],
  links: List<Link> = [],
  to_fill: List<Size>,
  settled: Size = 0,
  left_short: List<Size> = [],
  cost: Cost = Cost {},
  // A set takes its blades in the pool's order, so that no choice is tried twice.
  first_choice: Size = 0,
  has_detour: Bool = false,
  // For each blade, the fewest more links that could refill its set once it's taken.
  links_after: Frozen<List<Int>>? = none,
}

pub fn Chain.leaves_short(self) -> Bool { not @left_short.is_empty() }
pub fn Chain.has_placed(self, blade: Size) -> Bool { @links.any(link => link.blade == blade) }
fn Chain.has_moved(self, blade: Size) -> Bool { @released.has(blade) or @has_placed(blade) }
fn Chain.has_touched(self, set: Size) -> Bool { @to_fill.has(set) or @left_short.has(set) }

// Each way for the target to give up blades, so that those it keeps are sound and agree.
pub fn openings(pool: Pool) -> List<Chain> {
  members = pool.sets[pool.target].members
  subsets(members.filter(blade => not pool.blades[blade].is_installed())).filter_map(released => {
    kept = members.filter(blade => not released.has(blade))
    if not kept.all(blade => not pool.blades[blade].is_damaged() and pool.fits(blade, kept)) {
      return none
    }

    opening(pool, released)
  })
}

// The start of a chain, in which the target has given up these blades.
pub fn opening(pool: Pool, released: [Size]) -> Chain {
  Chain { to_fill: [pool.target] }.release(pool, released)
}

pub fn Chain.release(take self, pool: Pool, blades: [Size]) -> Chain {
  @released.extend(blades)
  for blade in blades { @count_move(pool, blade) }
  self
}

// Whether there are enough loose blades for a chain that refills every set.
pub fn Chain.could_refill(self, pool: Pool) -> Bool {
  @loose_blades(pool).size >= @gaps_in(pool, pool.target)
}

// The sound blades that are spares or have been released, in the pool's order.
pub fn Chain.loose_blades(self, pool: Pool) -> List<Size> {
  (pool.spares + @released).filter(blade => not pool.blades[blade].is_damaged()).sorted()
}

// Readies an opening for chains that refill every set, and have no detour.
pub fn Chain.with_distances(self, pool: Pool) -> Chain {
  // With several gaps a set can lose two blades at once, which the distances don't allow for.
  if @gaps_in(pool, pool.target) != 1 { return self }
  Chain { ..self, links_after: Frozen.of(distances_from(pool, @loose_blades(pool))) }
}

// Works back from the loose blades to those that they could replace, and so on. This lets the
// search skip every chain that couldn't end in time, which on a large board is nearly all of them.
fn distances_from(pool: Pool, loose: [Size]) -> List<Int> {
  var distances = List.filled(pool.blades.size, longest_chain)
  var reached: List<Size> = loose
  for distance in 0..longest_chain {
    for blade in reached { distances[blade] = distance }
    var next = List<Size>()
    for set in pool.sets {
      for blade in set.members {
        if distances[blade] < longest_chain { continue }
        others = set.members.filter(other => other != blade)
        if reached.any(it => not others.has(it) and pool.fits(it, others)) { next.push(blade) }
      }
    }

    reached = next
  }

  distances
}

pub fn subsets(items: [Size]) -> List<List<Size>> {
  var found: List<List<Size>> = [[]]
  for item in items { found += found.map(subset => subset + [item]) }
  found
}

// Whether taking this blade would open a gap that has to be filled.
pub fn Chain.needs_replacing(self, pool: Pool, blade: Size) -> Bool {
  home = pool.homes[blade] else return false
  not @released.has(blade) and not @left_short.has(home)
}

// The target is filled to three blades, and any other set to as many as it had.
pub fn Chain.gaps_in(self, pool: Pool, set: Size) -> Int {
  wanted = if set == pool.target { set_size } else { pool.sets[set].members.size }
  leaving = pool.sets[set].members.count(blade => @has_moved(blade))
  wanted - pool.sets[set].members.size + leaving - @links.count(link => link.set == set)
}

// The gaps in all the sets that are still to be filled.
pub fn Chain.open_gaps(self, pool: Pool) -> Int {
  @to_fill[@settled..].sum(set => @gaps_in(pool, set))
}

// The blades of its own that a set still has.
pub fn Chain.kept(self, pool: Pool, set: Size) -> List<Size> {
  pool.sets[set].members.filter(blade => not @has_moved(blade))
}

// The blades that a set has at this point in the chain.
pub fn Chain.members(self, pool: Pool, set: Size) -> List<Size> {
  @kept(pool, set) + @links.filter(link => link.set == set).map(link => link.blade)
}

// Whether the set that's being filled may take this blade.
pub fn Chain.is_free(self, pool: Pool, blade: Size) -> Bool {
  if pool.blades[blade].is_installed() or pool.blades[blade].is_damaged() { return false }
  if @has_placed(blade) { return false }
  home = pool.homes[blade] else return true
  if @released.has(blade) { return home != @to_fill[@settled] }

  // A set that's short anyway can give again. One that has been refilled has to stay that way.
  not @to_fill[..@settled + 1].has(home)
}

// Gives the blade to the set. The set that it came from is refilled later, unless it's left short.
pub fn Chain.link(
  take self,
  pool: Pool,
  blade: Size,
  set: Size,
  leaves_short: Bool = false,
) -> Chain {
  @links.push(Link { blade, set })
  @first_choice = blade + 1
  @cost.extra_km += pool.extra_km(blade, set)
  if not @released.has(blade) { @count_move(pool, blade) }
  if @left_short.has(set) { @cost.blades_missing -= 1 }
  home = pool.homes[blade] else return self
  if not @has_touched(home) {
    @cost.urgency += pool.sets[home].urgency
    if leaves_short { @leave_short(pool, home) } else { @to_fill.push(home) }
  }

  if @left_short.has(home) { @cost.blades_missing += 1 }
  self
}

// Adds what a refilled set's date costs. It's none if the target would be no better off.
pub fn Chain.settle(take self, pool: Pool, set: Size) -> Chain? {
  @cost = try @cost_with_date(pool, set)
  @settled += 1
  @first_choice = 0
  self
}

// How late a set would be with the blades that it has at this point in the chain.
fn Chain.days_late_at(self, pool: Pool, set: Size) -> Int {
  trips = pool.trips[pool.sets[set].site]
  longest = @members(pool, set).map(member => trips[member].days).max() else 0
  max(0, longest - pool.sets[set].days_left)
}

// The target counts all of its lateness, and any other set only what's new.
//
// Another set that was already blocked counts for nothing, on purpose, since it had no date to
// keep. So the ranking skips a delay to it, though the option's card names that delay
// (`Effect.is_delay`). README.md gives this under the order of options.
fn Chain.cost_with_date(self, pool: Pool, set: Size) -> Cost? {
  (was, days_late) = (pool.sets[set].outlook, @days_late_at(pool, set))
  var cost = @cost
  if set == pool.target {
    if not was.is_blocked() and days_late >= was.days_late() { return none }
    if days_late > 0 { cost.dates_missed += 1 }
    cost.days_late += days_late
  } else if not was.is_blocked() {
    if days_late > 0 and was.keeps_date() { cost.dates_missed += 1 }
    cost.days_late += max(0, days_late - was.days_late())
  }

  cost
}

// No chain that grows from this one costs less, since a set is at least as late as the blades that
// it has so far. It's none if those already keep the target from being any better off.
pub fn Chain.least_cost(self, pool: Pool) -> Cost? {
  set = @to_fill.get(@settled) else return @cost
  var cost = try @cost_with_date(pool, set)
  if set == pool.target { cost.blades_moved += @gaps_in(pool, set) }
  cost
}

// Whether to leave a set short is decided as it gives its first blade. A rotor that's partly built
// never is, since it couldn't be finished.
pub fn Chain.may_leave_short(self, pool: Pool, blade: Size) -> Bool {
  home = pool.homes[blade] else return false
  not @has_touched(home) and not pool.is_being_built(home)
}

fn Chain.leave_short(edit self, pool: Pool, set: Size) {
  @left_short.push(set)
  @cost.sets_left_short += 1
  @cost.urgency_left_short += pool.sets[set].urgency
  if pool.sets[set].outlook.keeps_date() { @cost.dates_missed += 1 }
}

// The blades that were released and that no set took become spares.
pub fn Chain.finish(self, pool: Pool) -> Entry {
  var entry = Entry { swaps: [], cost: @cost }
  for blade in @released {
    if @has_placed(blade) { continue }
    entry.swaps.push(Swap { serial: pool.blades[blade].serial, to: none })
    entry.cost.extra_km += pool.extra_km(blade, none)
  }

  for link in @links {
    entry.swaps.push(Swap {
      serial: pool.blades[link.blade].serial,
      to: pool.sets[link.set].turbine.name,
    })
  }

  entry
}

fn Chain.count_move(edit self, pool: Pool, blade: Size) {
  @cost.blades_moved += 1
  if pool.blades[blade].stage.has_left_yard() { @cost.blades_past_yard += 1 }
}
