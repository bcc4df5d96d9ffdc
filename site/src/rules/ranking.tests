// README.md's order of options, which every test of the search judges by. It's read from what the
// coordinator is shown, and is kept apart from the search's own Cost so that one slip can't be in
// both.
import ./fixtures { day }
import ./proposal { Proposal }

// Compared field by field, from the top, and the lower is the better.
pub data Disruption is Ordered {
  sets_left_short: Int = 0,
  dates_missed: Int = 0,
  days_late: Int = 0,
  blades_past_yard: Int = 0,
  extra_km: Int = 0,
  blades_moved: Int = 0,
  // The gaps in all the sets afterward.
  blades_missing: Int = 0,
  // For each other set that changes, the number of turbines that are due after it.
  urgency: Int = 0,
  // The same, for just the sets that are left short.
  urgency_left_short: Int = 0,
}

// The set to mend is A. It's none for a proposal that gives a set a blade that doesn't match, or
// doesn't help A.
pub fn disruption(option: Proposal) -> Disruption? {
  var dates_missed = 0, days_late = 0, urgency = 0, urgency_left_short = 0
  turbines = option.after.turbines.values()
  if turbines.any(it => it.serials.size == 3 and option.left_incomplete.has(it.name)) {
    return none
  }

  for haul in option.hauls() {
    to = haul.to else continue
    tolerance = option.after.tolerance_of(to)
    if not option.after.blades_of(to).all(it => tolerance.allows(it.balance, haul.blade.balance)) {
      return none
    }
  }

  for effect in option.effects(day(0)) {
    (was, now) = (effect.was.outlook, effect.now.outlook)
    if effect.turbine.name != "A" {
      later = turbines.count(other => other.install_on > effect.turbine.install_on)
      urgency += later
      if option.left_incomplete.has(effect.turbine.name) { urgency_left_short += later }
    }

    if effect.turbine.name == "A" {
      if now.is_blocked() { return none }
      if not was.is_blocked() and now.days_late() >= was.days_late() { return none }

      if not now.keeps_date() { dates_missed += 1 }
      days_late += now.days_late()
    } else if not was.is_blocked() {
      if was.keeps_date() and not now.keeps_date() { dates_missed += 1 }
      days_late += max(0, now.days_late() - was.days_late())
    }
  }

  Disruption {
    sets_left_short: option.left_incomplete.size,
    dates_missed,
    days_late,
    blades_past_yard: option.hauls().count(haul => haul.blade.stage is :road | :tower),
    extra_km: option.extra_km(),
    blades_moved: option.swaps.size,
    blades_missing: turbines.sum(turbine => 3 - turbine.serials.size),
    urgency,
    urgency_left_short,
  }
}
