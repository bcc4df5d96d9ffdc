// Trades of one whole set for another. They take more swaps than a chain may, but are made of the
// same steps, so they're ranked by the same costs.
import ./board { set_size }
import ./chains { Chain }
import ./pool { Pool }

// Each way for the target to take the whole of another set, and give it all of its own sound
// blades.
pub fn whole_set_trades(pool: Pool) -> List<Chain> {
  own = pool.sets[pool.target].members
  sound = own.filter(blade => not pool.blades[blade].is_damaged())
  if pool.is_being_built(pool.target) or not sound.all(blade => pool.fits(blade, sound)) {
    return []
  }

  leaves_short = sound.size < set_size
  var trades = List<Chain>()
  for set, other in pool.sets {
    if set == pool.target or other.outlook.is_blocked() or pool.is_being_built(set) { continue }
    var chain = chains.opening(pool, own)
    for blade in other.members {
      chain = chain.link(pool, blade, pool.target, leaves_short: leaves_short)
    }

    chain = chain.settle(pool, pool.target) else continue
    for blade in sound { chain = chain.link(pool, blade, set) }
    trades.push(if leaves_short { chain } else { chain.settle(pool, set) else continue })
  }

  trades
}
