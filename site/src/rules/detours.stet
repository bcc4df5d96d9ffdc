// The steps that a plain chain never takes. In a plain chain only the target releases blades, and
// a set takes one only to fill a gap. A detour can keep a set whole, or save some hauling.
import ./chains { Chain, subsets }
import ./pool { Pool }
import ./shortlist { Cost }

// Each way for the set whose turn has come to release some more of its own blades, or none. It can
// then take blades that don't match those, and a later set can have them.
pub fn releases(pool: Pool, chain: Chain, links_left: Int) -> List<Chain> {
  set = chain.to_fill.get(chain.settled) else return [chain]
  kept = chain.kept(pool, set)
  joined = chain.members(pool, set).filter(blade => not kept.has(blade))

  // A set that has taken a blade before its turn has to make room for it.
  (fewest, most) = (-chain.gaps_in(pool, set), links_left - chain.open_gaps(pool))
  subsets(kept.filter(blade => not pool.blades[blade].is_installed())).filter_map(released => {
    if not (fewest <= released.size <= most) { return none }
    if not kept.all(blade => released.has(blade) or pool.fits(blade, joined)) { return none }
    has_detour = chain.has_detour or not released.is_empty()
    Chain { ..chain, has_detour }.release(pool, released)
  })
}

// Once every gap is filled, each way to give a released blade to a set, in place of the spares. A
// set that isn't in the chain yet is only disturbed if that's needed, or saves hauling.
pub fn rehomings(pool: Pool, chain: Chain, links_left: Int) -> List<Chain> {
  var longer = List<Chain>()
  for blade in unplaced(pool, chain) {
    for set in 0..pool.sets.size {
      if chain.to_fill.has(set) or pool.homes[blade] == set { continue }
      saves_hauling = pool.extra_km(blade, set) < pool.extra_km(blade, none)
      if chain.left_short.has(set) {
        if give_back(pool, chain, blade, set) is some(next) { longer.push(next) }
      } else if saves_hauling or is_stranded(pool, chain, blade) {
        longer += bring_in(pool, chain, blade, set, links_left)
      }
    }
  }

  longer
}

// A short set takes the blade, and releases any of its own that don't match it. It has to stay
// short, since a chain that refills it is found without leaving it short at all.
fn give_back(pool: Pool, chain: Chain, blade: Size, set: Size) -> Chain? {
  next = Chain { ..chain, has_detour: true }.release(pool, misfits(pool, chain, blade, set))
  if next.gaps_in(pool, set) < 2 or not pool.fits(blade, next.members(pool, set)) { return none }
  next.link(pool, blade, set)
}

// A set that hasn't given a blade takes this one, and then has its turn.
fn bring_in(pool: Pool, chain: Chain, blade: Size, set: Size, links_left: Int) -> List<Chain> {
  if misfits(pool, chain, blade, set).size > links_left { return [] }
  var next = Chain { ..chain.link(pool, blade, set), first_choice: 0 }
  next.to_fill.push(set)
  next.cost.urgency += pool.sets[set].urgency
  releases(pool, next, links_left - 1)
}

fn misfits(pool: Pool, chain: Chain, blade: Size, set: Size) -> List<Size> {
  chain.kept(pool, set).filter(own => not pool.fits(blade, [own]))
}

// The released blades that a set could still take.
fn unplaced(pool: Pool, chain: Chain) -> List<Size> {
  chain.released.filter(
    blade => not chain.has_placed(blade) and not pool.blades[blade].is_damaged()
  )
}

// A set that's left short sends nothing to the spares, so other sets have to take all it releases.
pub fn may_end(pool: Pool, chain: Chain) -> Bool {
  not chain.released.any(blade => is_stranded(pool, chain, blade))
}

fn is_stranded(pool: Pool, chain: Chain, blade: Size) -> Bool {
  pool.homes[blade] is some(home) and chain.left_short.has(home) and not chain.has_placed(blade)
}

// No chain that grows from this one costs less, if it takes a detour, and either leaves a set short
// or doesn't, as asked.
pub fn least_with_detour(pool: Pool, chain: Chain, leaves_short: Bool) -> Cost? {
  var cost = try chain.least_cost(pool)
  if leaves_short and not chain.leaves_short() {
    cost.sets_left_short = 1

    // The target's own date is always at risk.
    if pool.sets.count(set => not set.outlook.keeps_date()) == 1 { cost.dates_missed += 1 }
  }

  // A short set may yet get back all but one of its blades.
  cost.blades_missing = cost.sets_left_short

  reusable = unplaced(pool, chain)
  for blade in reusable {
    cost.extra_km += pool.trips.map(trips => trips[blade].extra_km).min()
      else panic("the target has a site")
  }

  // Each gap moves one more blade, unless it's filled with one that's already released. So does
  // each detour, except for giving such a blade to a short set.
  shortfall = chain.open_gaps(pool) - chain.gaps_in(pool, pool.target) - reusable.size
  cost.blades_moved += max(0, shortfall)
  if not chain.has_detour and (shortfall >= 0 or not leaves_short) { cost.blades_moved += 1 }
  cost
}
