// A regrouping that hasn't been made yet. Whatever finds the swaps, they reach the board only as
// a Proposal, which makes them by the board's own rules and has to own up to what they break.
import time
import ./blades { Blade, Name }
import ./board {
  Board, Refusal, Turbine, approves_nothing, belongs_to, has_same_plan, keeps_installed, may_follow,
  stays_in_its_set,
}
import ./forecast { Standing }
import ./pending

// A blade, and the turbine that it's to go to. With none, it becomes a spare.
pub data Swap { serial: Name, to: Name? }

// It's a pending change, as pending.stet explains.
pub type Proposal {
  pub readonly before: Board,
  pub readonly after: Board,
  pub readonly swaps: List<Swap>,
  pub readonly left_incomplete: List<Name>,
}
  // Each swap is made, no other blade changes sets, and nothing but the sets changes.
  claim every swap in @swaps { belongs_to(@after, swap.serial, swap.to) }
  claim moves_only(@swaps, @before, @after)
  claim keeps_installed(@before, @after)
  claim every swap in @swaps { swap.to is none or not is_damaged(@before, swap.serial) }
  // Every set that was complete either still is, or is named.
  claim every name: Name {
    if @before.is_complete(name) { @after.is_complete(name) or @left_incomplete.has(name) }
  }
  // No set is named that's complete afterward.
  claim every name in @left_incomplete { not @after.is_complete(name) }

spec fn moves_only(swaps: [Swap], was: Board, now: Board) -> Bool {
  identical(now.blades, was.blades) and has_same_plan(was, now) and every serial: Name {
    (any swap in swaps { swap.serial == serial }) or stays_in_its_set(was, now, serial)
  }
}

fn is_damaged(board: Board, serial: Name) -> Bool { board.blades.get(serial)?.is_damaged() == true }

// A damaged blade can only be swapped to the spares.
pub data Damaged { serial: Name }

// Only one of a blade's swaps could be made, though both would be shown.
pub data ListedTwice { serial: Name }

// Works out the board after these swaps. Each set that was approved is approved again if it's still
// complete, and so is `mended`, the set that the swaps are for.
pub fn Proposal.new(before: Board, swaps: List<Swap>, mended: Name? = none) -> Proposal {
  claim if succeeds { identical(result.before, before) and result.swaps == swaps }
  claim if succeeds {
    every name: Name {
      result.after.is_approved(name)
        == ((before.is_approved(name) or mended == name) and result.after.is_complete(name))
    }
  }

  for at, swap in swaps {
    if swaps[..at].any(earlier => earlier.serial == swap.serial) {
      fail ListedTwice { serial: swap.serial }
    }

    if swap.to is not none and is_damaged(before, swap.serial) {
      fail Damaged { serial: swap.serial }
    }
  }

  var after = copy before

  // Every blade is taken out first, so that two full sets can trade.
  for at, swap in swaps {
    invariant every done in swaps[..at] { belongs_to(after, done.serial, none) }

    after.unassign(swap.serial)
  }

  for at, swap in swaps {
    invariant keeps_installed(before, after) and moves_only(swaps, before, after)
    invariant approves_nothing(before, after)
    invariant every i in 0..swaps.size {
      belongs_to(after, swaps[i].serial, if i < at { swaps[i].to } else { none })
    }

    if swap.to is some(name) { after.assign(swap.serial, name) }
  }

  for name, turbine in before.turbines {
    invariant keeps_installed(before, after) and moves_only(swaps, before, after)
    invariant every swap in swaps { belongs_to(after, swap.serial, swap.to) }
    invariant every other: Name {
      if (before.is_approved(other) or mended == other) and after.is_complete(other) {
        _rest.has(other) or after.is_approved(other)
      } else {
        not after.is_approved(other)
      }
    }

    if (turbine.is_approved or mended == name) and after.is_complete(name) { after.approve(name) }
  }

  left_incomplete = before.turbines.keys().filter(name => is_set_back(before, after, name))
  Proposal { before, after, swaps, left_incomplete }
}

// Whether a set is no longer complete, or wasn't and now has even fewer blades.
fn is_set_back(before: Board, after: Board, name: Name) -> Bool {
  not after.is_complete(name)
    and (before.is_complete(name) or blade_count(after, name) < blade_count(before, name))
}

fn blade_count(board: Board, name: Name) -> Int { board.turbines.get(name)?.serials.size else 0 }

pub fn Proposal.apply(self, edit board: Board) {
  claim may_follow(old board, board)
  claim succeeds == (old board == @before)
  claim if succeeds { board == @after } else { identical(board, old board) }

  pending.apply(edit board, @before, @after)
}

pub fn Proposal.blades_for(self, turbine: Name) -> List<Name> {
  @swaps.filter(swap => swap.to == turbine).map(swap => swap.serial)
}

// One swap, as it's shown to the coordinator.
pub data Haul { blade: Blade, from: Turbine?, to: Turbine?, extra_km: Int }

pub fn Proposal.hauls(self) -> List<Haul> {
  claim result.size == @swaps.size and every i, haul in result {
    haul.blade == @before.blades.get(@swaps[i].serial)
      and belongs_to(@before, haul.blade.serial, haul.from?.name)
      and haul.to?.name == @swaps[i].to
  }

  claim every haul in result {
    if haul.blade.stage is :port | :yard { haul.extra_km == 0 }
  }

  @swaps.map(swap => {
    blade = @before.blades.get(swap.serial) else panic("a swapped blade is on the board")
    (from, to) = (@before.turbine_of(swap.serial), @after.turbine_of(swap.serial))
    Haul { blade, from, to, extra_km: forecast.extra_km(@before, blade, from, to) }
  })
}

pub fn Proposal.extra_km(self) -> Int { @hauls().sum(haul => haul.extra_km) }

// What a proposal does to one turbine's date. `turbine` is as it would be afterward.
pub data Effect { turbine: Turbine, was: Standing, now: Standing }

// A rescue goes by the outlook, since the set has to be fit to install as well as on time.
pub fn Effect.is_rescue(self) -> Bool {
  claim if result {
    @now.outlook is :on_time(_) | :installed and @was.outlook is not :on_time(_) | :installed
  }

  @now.outlook.keeps_date() and not @was.outlook.keeps_date()
}

// A delay goes by the days behind, so that it's named whatever else is wrong with the set.
pub fn Effect.is_delay(self) -> Bool { @now.days_behind > @was.days_behind }

// Has each turbine whose set changes, earliest first.
pub fn Proposal.effects(self, today: time.Date) -> List<Effect> {
  claim every name, turbine in @after.turbines {
    @before.turbines.get(name)?.serials == turbine.serials
      or any effect in result { effect.turbine == turbine }
  }

  // What's promised is what the board will forecast once the swaps are made.
  claim every effect in result { is_forecast(effect, @before, @after, today) }

  var effects = List<Effect>()
  for name, turbine in @after.turbines {
    invariant every effect in effects { is_forecast(effect, @before, @after, today) }

    earlier = @before.turbines.get(name) else panic("a swap adds no turbine")
    if earlier.serials == turbine.serials { continue }
    effects.push(Effect {
      turbine,
      was: forecast.standing(@before, earlier, today),
      now: forecast.standing(@after, turbine, today),
    })
  }

  effects.sorted_by(effect => effect.turbine.install_on)
}

spec fn is_forecast(effect: Effect, before: Board, after: Board, today: time.Date) -> Bool {
  after.turbines.get(effect.turbine.name) == effect.turbine
    and effect.now.outlook == forecast.outlook(after, effect.turbine, today)
    and effect.now.days_behind == forecast.days_behind(after, effect.turbine, today)
    and before.turbines.get(effect.turbine.name) is some(earlier)
    and effect.was.outlook == forecast.outlook(before, earlier, today)
    and effect.was.days_behind == forecast.days_behind(before, earlier, today)
}
