// The board: every blade, every turbine's set, and the only ways to change them. Other files can
// read a Board but can't write its fields, so the claims on it hold everywhere on the page.
import json { Json }
import time
import ./blades { Balance, Blade, Name, Stage, Tolerance, hold_for, standard_serial }

pub const set_size = 3

pub type Kilometers = Int where 1 <= it <= 10_000, "Give whole kilometers, from 1 to 10,000."
pub type HaulDays = Int where 1 <= it <= 365, "Give whole days, from 1 to 365."

// The road from the storage yard to a wind farm.
pub data Route is Json { km: Kilometers, days: HaulDays }

pub data Turbine is Json {
  key name: Name,
  model: Name,
  site: Name,
  install_on: time.Date,
  serials: List<Name> = [],
  is_approved: Bool = false,
}

pub type Refusal =
  | unknown(name: Text)
  | name_taken(name: Text)
  | installed(serial: Text)
  | held(serial: Text)
  | wrong_model(serial: Text, turbine: Text)
  | set_full(turbine: Text)
  | not_balanced(turbine: Text)
  | not_approved(turbine: Text)
  | needs_set(serial: Text)
  | being_built(turbine: Text)
  | in_use(name: Text)

pub type Board {
  pub readonly models: Map<Name, Tolerance>,
  pub readonly sites: Map<Name, Route>,
  pub readonly blades: Map<Name, Blade>,
  pub readonly turbines: Map<Name, Turbine>,
}
  // An approved set has exactly three blades, and each two of them are within the tolerance.
  claim every _, turbine in @turbines {
    not turbine.is_approved or is_balanced(turbine, @blades, @models)
  }
  // Every set, approved or not, has only blades of its turbine's model.
  claim every _, turbine in @turbines {
    every serial in turbine.serials { @blades.get(serial)?.model == turbine.model }
  }
  // No blade is in two sets, or twice in one.
  // allow(slow-guard): a board has tens of turbines, and at most a few hundred.
  claim every name, turbine in @turbines {
    every other_name, other in @turbines {
      name == other_name or every serial in turbine.serials { not other.serials.has(serial) }
    }
  }
  claim every _, turbine in @turbines {
    turbine.serials.size <= set_size and has_no_repeats(turbine.serials)
  }
  // Each record is filed under its own name, and names only what's on the board.
  claim every name, turbine in @turbines {
    turbine.name == name and @models.has(turbine.model) and @sites.has(turbine.site)
  }
  claim every serial, blade in @blades { blade.serial == serial and @models.has(blade.model) }
  claim every _, blade in @blades {
    if blade.sent_to is some(site) { @sites.has(site) }
  }
  claim every _, blade in @blades { (blade.sent_to is not none) == blade.stage.has_left_yard() }
  // An installed blade is in a set, is at that turbine's site, and isn't on hold.
  // allow(slow-guard): as above.
  claim every serial, blade in @blades {
    if blade.stage == :installed {
      blade.hold is none and any _, turbine in @turbines {
        turbine.serials.has(serial) and blade.sent_to == turbine.site
      }
    }
  }
  claim every method { keeps_installed(old self, self) }
  claim every method { installs_only_approved(old self, self) }
  claim every method except [approve] { approves_nothing(old self, self) }
  claim every method { takes_no_shortcut(old self, self) }
  claim every method { keeps_other_hold(old self, self) }

pub Board is Json

fn has_no_repeats(serials: [Name]) -> Bool {
  every later in 0..serials.size {
    every earlier in 0..later { serials[earlier] != serials[later] }
  }
}

fn is_balanced(turbine: Turbine, blades: Map<Name, Blade>, models: Map<Name, Tolerance>) -> Bool {
  [first, second, third] = turbine.serials[..] else return false
  tolerance = models.get(turbine.model) else return false
  a = blades.get(first)?.balance else return false
  b = blades.get(second)?.balance else return false
  c = blades.get(third)?.balance else return false
  tolerance.allows(a, b) and tolerance.allows(b, c) and tolerance.allows(a, c)
}

// The rules about how a board may change.
pub spec fn may_follow(was: Board, now: Board) -> Bool {
  keeps_installed(was, now)
    and installs_only_approved(was, now)
    and takes_no_shortcut(was, now)
    and keeps_other_hold(was, now)
}

// Each blade that was installed is just as it was, on the same turbine and on no other.
pub spec fn keeps_installed(was: Board, now: Board) -> Bool {
  every serial, blade in was.blades {
    if blade.is_installed() {
      now.blades.get(serial) == blade and stays_in_its_set(was, now, serial)
    }
  }
}

// Each blade that's newly installed was off hold, and is on a turbine whose approved set had it.
pub spec fn installs_only_approved(was: Board, now: Board) -> Bool {
  every serial, blade in now.blades {
    if blade.stage == :installed and was.blades.get(serial)?.stage != Stage.installed {
      was.blades.get(serial) is some(waiting)
        and waiting.hold is none
        and any name, turbine in was.turbines {
          turbine.is_approved and turbine.serials.has(serial) and now.is_in_set(serial, name)
        }
    }
  }
}

// Every road runs through the yard, so no blade gets from one site, or its road, to another's road.
pub spec fn takes_no_shortcut(was: Board, now: Board) -> Bool {
  every serial, blade in was.blades {
    if blade.stage.has_left_yard() and now.blades.get(serial)?.stage == Stage.road {
      now.blades.get(serial)?.sent_to == blade.sent_to
    }
  }
}

// If a blade's hold for damage changes, its delay doesn't, and the other way round.
pub spec fn keeps_other_hold(was: Board, now: Board) -> Bool {
  every serial, blade in was.blades {
    if now.blades.get(serial) is some(later) {
      later.is_damaged() == blade.is_damaged() or later.delayed_until() == blade.delayed_until()
    }
  }
}

// The boards have the same models, sites and turbines, apart from those turbines' sets.
pub spec fn has_same_plan(was: Board, now: Board) -> Bool {
  identical(now.models, was.models) and identical(now.sites, was.sites) and every name: Name {
    now.turbines.get(name)?.model == was.turbines.get(name)?.model
      and now.turbines.get(name)?.site == was.turbines.get(name)?.site
      and now.turbines.get(name)?.install_on == was.turbines.get(name)?.install_on
  }
}

// The blade is in this set and no other. With none, it's a spare.
pub spec fn belongs_to(board: Board, serial: Name, set: Name?) -> Bool {
  board.blades.has(serial) and every name: Name { board.is_in_set(serial, name) == (set == name) }
}

pub spec fn stays_in_its_set(was: Board, now: Board, serial: Name) -> Bool {
  every name: Name { now.is_in_set(serial, name) == was.is_in_set(serial, name) }
}

// Nothing has changed but this blade's set, and the approvals.
pub spec fn reassigns_only(serial: Name, was: Board, now: Board) -> Bool {
  identical(now.blades, was.blades)
    and has_same_plan(was, now)
    and every other: Name { other == serial or stays_in_its_set(was, now, other) }
}

// No set has changed, and nor has any other blade.
spec fn alters_only(serial: Name, was: Board, now: Board) -> Bool {
  identical(now.turbines, was.turbines) and every other: Name {
    other == serial or now.blades.get(other) == was.blades.get(other)
  }
}

// No approval has changed, and no set that was full has room.
pub spec fn only_adds_to_sets(was: Board, now: Board) -> Bool {
  every name: Name {
    now.is_approved(name) == was.is_approved(name)
      and (is_short(was, name) or not is_short(now, name))
  }
}

pub spec fn is_short(board: Board, name: Name) -> Bool {
  board.turbines.get(name) is some(turbine) and turbine.serials.size < 3
}

pub spec fn approves_nothing(was: Board, now: Board) -> Bool {
  every name: Name { was.is_approved(name) or not now.is_approved(name) }
}

pub fn Board.new() -> Board {
  Board { models: Map(), sites: Map(), blades: Map(), turbines: Map() }
}

pub fn Board.is_in_set(self, serial: Name, name: Name) -> Bool {
  @turbines.get(name) is some(turbine) and turbine.serials.has(serial)
}

pub fn Board.is_approved(self, name: Name) -> Bool { @turbines.get(name)?.is_approved == true }

// Whether the set has three blades that are within the tolerance, as it must to be approved.
pub fn Board.is_complete(self, name: Name) -> Bool {
  @turbines.get(name) is some(turbine) and is_balanced(turbine, @blades, @models)
}

// The name of the turbine that a blade is meant for, or none for a spare.
pub fn Board.set_of(self, serial: Name) -> Name? {
  claim every name: Name { (result == name) == @is_in_set(serial, name) }

  for name, turbine in @turbines {
    if turbine.serials.has(serial) { return name }
  }

  none
}

pub fn Board.turbine_of(self, serial: Name) -> Turbine? { @turbines.get(try @set_of(serial)) }

pub fn Board.blades_of(self, turbine: Turbine) -> List<Blade> {
  turbine.serials.map(serial => @blades.get(serial) else panic("a set's blades are on the board"))
}

pub fn Board.tolerance_of(self, turbine: Turbine) -> Tolerance {
  @models.get(turbine.model) else panic("a turbine's model is on the board")
}

pub fn Board.add_model(edit self, name: Name, tolerance: Tolerance) {
  if @models.has(name) { fail Refusal.name_taken(name) }
  @models[name] = tolerance
}

pub fn Board.add_site(edit self, name: Name, route: Route) {
  if @sites.has(name) { fail Refusal.name_taken(name) }
  @sites[name] = route
}

pub fn Board.add_turbine(edit self, name: Name, model: Name, site: Name, install_on: time.Date) {
  if @turbines.has(name) { fail Refusal.name_taken(name) }
  if not @models.has(model) { fail Refusal.unknown(model) }
  if not @sites.has(site) { fail Refusal.unknown(site) }
  @turbines[name] = Turbine { name, model, site, install_on }
}

// A new blade is a spare at the port.
pub fn Board.add_blade(edit self, serial: Name, model: Name, balance: Balance) {
  spec is_new = every other, _ in old @blades { standard_serial(other) != standard_serial(serial) }
  claim succeeds == (is_new and @models.has(model))
  claim if succeeds { not (old @blades).has(serial) }
  claim if succeeds {
    @blades.get(serial) == Blade { serial, model, balance } and alters_only(serial, old self, self)
  } else {
    identical(self, old self)
  }

  // A board that was saved or restored may have serials that aren't in the standard form.
  standard = standard_serial(serial)
  for other, _ in @blades {
    if standard_serial(other) == standard { fail Refusal.name_taken(other) }
  }

  if not @models.has(model) { fail Refusal.unknown(model) }
  @blades[serial] = Blade { serial, model, balance }
}

// Makes a blade a spare. The set that it leaves loses its approval.
pub fn Board.unassign(edit self, serial: Name) {
  claim succeeds == ((old @blades).get(serial) is some(blade) and blade.stage != :installed)
  claim if succeeds { belongs_to(self, serial, none) } else { identical(self, old self) }
  claim reassigns_only(serial, old self, self)
  claim if belongs_to(old self, serial, none) { identical(self, old self) }

  @check_not_installed(serial)
  name = @set_of(serial) else return
  turbine = @turbines.get(name) else panic("a blade's set is on the board")
  serials = turbine.serials.filter(other => other != serial)
  @turbines[name] = Turbine { ..turbine, serials, is_approved: false }
}

// Puts a blade in a set, taking it out of any other.
pub fn Board.assign(edit self, serial: Name, name: Name) {
  claim succeeds == ((old self).is_in_set(serial, name) or may_join(old self, serial, name))
  claim if succeeds { belongs_to(self, serial, name) } else { identical(self, old self) }
  claim reassigns_only(serial, old self, self)
  claim if belongs_to(old self, serial, none) { only_adds_to_sets(old self, self) }

  blade = @blades.get(serial) else fail Refusal.unknown(serial)
  turbine = copy (@turbines.get(name) else fail Refusal.unknown(name))
  if turbine.serials.has(serial) { return }
  @check_not_installed(serial)
  if blade.model != turbine.model { fail Refusal.wrong_model(serial, name) }
  if turbine.serials.size >= set_size { fail Refusal.set_full(name) }
  @unassign(serial)
  prove @turbines.get(name) == turbine
  prove every _, other in @turbines { not other.serials.has(serial) }
  @turbines[name] = Turbine { ..turbine, serials: turbine.serials + [serial] }
}

pub spec fn may_join(board: Board, serial: Name, name: Name) -> Bool {
  blade = board.blades.get(serial) else return false
  turbine = board.turbines.get(name) else return false
  blade.stage != :installed and blade.model == turbine.model and turbine.serials.size < 3
}

pub fn Board.approve(edit self, name: Name) {
  claim succeeds == (old self).is_complete(name)
  claim every other: Name {
    @is_approved(other) == ((old self).is_approved(other) or (succeeds and other == name))
  }

  claim every other: Name { @is_complete(other) == (old self).is_complete(other) }
  claim identical(@blades, old @blades) and has_same_plan(old self, self)
  claim every serial: Name { stays_in_its_set(old self, self, serial) }

  if not @is_complete(name) { fail Refusal.not_balanced(name) }
  edit turbine = @turbines.get(name) else panic("a complete set is on the board")
  turbine.is_approved = true
}

// Records where a blade now is.
pub fn Board.move_to(edit self, serial: Name, stage: Stage) {
  claim succeeds == may_move(old self, serial, stage)
  claim alters_only(serial, old self, self)
  claim if succeeds { @blades.get(serial)?.stage == stage } else { identical(self, old self) }

  // A blade that's at a tower, or sets out from the port or the yard, is sent to its own site.
  claim if succeeds and (stage == :tower or (old @blades).get(serial)?.sent_to is none) {
    every _, turbine in @turbines {
      if turbine.serials.has(serial) and stage is :road | :tower {
        @blades.get(serial)?.sent_to == turbine.site
      }
    }
  }

  // Nothing goes up a tower while it's held, or from a set that isn't approved.
  claim if succeeds and stage == :installed {
    (old @blades).get(serial) is some(was)
      and was.hold is none
      and any _, turbine in @turbines { turbine.is_approved and turbine.serials.has(serial) }
  }

  @check_not_installed(serial)
  blade = @blades.get(serial) else fail Refusal.unknown(serial)
  sent_to = @destination(blade, stage)
  @blades[serial] = Blade { ..blade, stage, sent_to }
}

spec fn may_move(board: Board, serial: Name, stage: Stage) -> Bool {
  blade = board.blades.get(serial) else return false
  has_set = any _, turbine in board.turbines { turbine.serials.has(serial) }
  is_approved = any _, turbine in board.turbines {
    turbine.serials.has(serial) and turbine.is_approved
  }

  blade.stage != :installed and match stage {
    :port | :yard => true
    :road => has_set or blade.stage is :road | :tower
    :tower => has_set
    :installed => is_approved and blade.hold is none
  }
}

// The site that a blade is at or near once it's at this stage. Fails if it may not go there.
fn Board.destination(self, blade: Blade, stage: Stage) -> Name? {
  if not stage.has_left_yard() { return none }

  // A blade leaves a site by that site's road, wherever it's wanted next.
  if stage == :road and blade.stage.has_left_yard() { return blade.sent_to }

  turbine = @turbine_of(blade.serial) else fail Refusal.needs_set(blade.serial)
  if stage == :installed and blade.hold is not none { fail Refusal.held(blade.serial) }
  if stage == :installed and not turbine.is_approved { fail Refusal.not_approved(turbine.name) }
  turbine.site
}

// Holds a blade for damage, or releases that hold. It stays in its set until it's swapped out.
pub fn Board.set_damaged(edit self, serial: Name, is_damaged: Bool) {
  claim succeeds == ((old @blades).get(serial) is some(blade) and blade.stage != :installed)
  claim if succeeds {
    alters_only_holds(serial, old self, self) and @blades.get(serial)?.is_damaged() == is_damaged
  } else {
    identical(self, old self)
  }

  claim @blades.get(serial)?.delayed_until() == (old @blades).get(serial)?.delayed_until()

  @check_not_installed(serial)
  edit blade = @blades.get(serial) else fail Refusal.unknown(serial)
  blade.hold = hold_for(is_damaged, blade.delayed_until())
}

// Holds a blade until a date, or with none releases that hold.
pub fn Board.set_delay(edit self, serial: Name, until: time.Date?) {
  claim succeeds == ((old @blades).get(serial) is some(blade) and blade.stage != :installed)
  claim if succeeds {
    alters_only_holds(serial, old self, self) and @blades.get(serial)?.delayed_until() == until
  } else {
    identical(self, old self)
  }

  claim @blades.get(serial)?.is_damaged() == (old @blades).get(serial)?.is_damaged()

  @check_not_installed(serial)
  edit blade = @blades.get(serial) else fail Refusal.unknown(serial)
  blade.hold = hold_for(blade.is_damaged(), until)
}

spec fn alters_only_holds(serial: Name, was: Board, now: Board) -> Bool {
  alters_only(serial, was, now)
    and was.blades.get(serial) is some(blade)
    and now.blades.get(serial) is some(later)
    and later == Blade { ..blade, hold: later.hold }
}

// Corrects a blade's measurements. Its set stays approved only if it's still within the tolerance.
pub fn Board.remeasure(edit self, serial: Name, balance: Balance) {
  claim if succeeds { @blades.get(serial)?.balance == balance }

  var balances = Map<Name, Balance>()
  balances[serial] = balance
  @remeasure_all(balances)
}

// Corrects several blades together. A set is judged only once all of them have their new figures,
// since it may be out of balance partway through.
pub fn Board.remeasure_all(edit self, balances: Map<Name, Balance>) {
  claim succeeds == every serial, _ in balances {
    (old @blades).get(serial) is some(blade) and blade.stage != :installed
  }

  claim if succeeds { has_new_figures(old self, self, balances) } else { identical(self, old self) }
  claim @blades.keys() == (old @blades).keys()

  for serial, _ in balances { @check_not_installed(serial) }
  for serial, edit blade in @blades {
    invariant every other, was in old @blades {
      balance = if _rest.has(other) { was.balance } else { balances.get(other) else was.balance }
      @blades.get(other) == Blade { ..was, balance }
    }

    if balances.get(serial) is some(balance) { blade.balance = balance }
  }

  @turbines = without_stale_approvals(@turbines, @blades, @models)
}

// Each blade that was on the board has any figures that it's given here, and is otherwise as it
// was. So is each turbine, but that it loses its approval if its set doesn't end up complete.
pub spec fn has_new_figures(was: Board, now: Board, balances: Map<Name, Balance>) -> Bool {
  identical(now.models, was.models)
    and identical(now.sites, was.sites)
    and (every serial, blade in was.blades {
      now.blades.get(serial) == Blade { ..blade, balance: balances.get(serial) else blade.balance }
    })
    and every name: Name {
      if was.turbines.get(name) is some(turbine) {
        now.turbines.get(name)
          == Turbine { ..turbine, is_approved: turbine.is_approved and now.is_complete(name) }
      } else {
        not now.turbines.has(name)
      }
    }
}

// A set that's outside the new tolerance loses its approval.
pub fn Board.set_tolerance(edit self, model: Name, tolerance: Tolerance) {
  claim if succeeds { @models.get(model) == tolerance }

  if not @models.has(model) { fail Refusal.unknown(model) }
  @models[model] = tolerance
  @turbines = without_stale_approvals(@turbines, @blades, @models)
}

fn without_stale_approvals(
  take turbines: Map<Name, Turbine>,
  blades: Map<Name, Blade>,
  models: Map<Name, Tolerance>,
) -> Map<Name, Turbine> {
  for _, edit turbine in turbines {
    if not is_balanced(turbine, blades, models) { turbine.is_approved = false }
  }

  turbines
}

pub fn Board.set_route(edit self, site: Name, route: Route) {
  if not @sites.has(site) { fail Refusal.unknown(site) }
  @sites[site] = route
}

pub fn Board.reschedule(edit self, name: Name, site: Name, install_on: time.Date) {
  if not @sites.has(site) { fail Refusal.unknown(site) }
  is_being_built = @is_being_built(name)
  edit turbine = @turbines.get(name) else fail Refusal.unknown(name)
  if is_being_built and site != turbine.site { fail Refusal.being_built(name) }
  turbine.site = site
  turbine.install_on = install_on
}

pub fn Board.remove_blade(edit self, serial: Name) {
  @unassign(serial)
  @blades.retain((other, _) => other != serial)
  prove every other, blade in old @blades {
    if blade.is_installed() { other != serial }
  }
}

// The turbine's blades become spares.
pub fn Board.remove_turbine(edit self, name: Name) {
  if @is_being_built(name) { fail Refusal.being_built(name) }
  @turbines.retain((other, _) => other != name)
}

pub fn Board.remove_model(edit self, model: Name) {
  if @blades.any((_, blade) => blade.model == model) { fail Refusal.in_use(model) }
  if @turbines.any((_, turbine) => turbine.model == model) { fail Refusal.in_use(model) }
  @models.retain((other, _) => other != model)
}

pub fn Board.remove_site(edit self, site: Name) {
  if @blades.any((_, blade) => blade.sent_to == site) { fail Refusal.in_use(site) }
  if @turbines.any((_, turbine) => turbine.site == site) { fail Refusal.in_use(site) }
  @sites.retain((other, _) => other != site)
}

// Whether any of a turbine's blades is installed.
pub fn Board.is_being_built(self, name: Name) -> Bool {
  turbine = @turbines.get(name) else return false
  turbine.serials.any(serial => @blades.get(serial)?.stage == Stage.installed)
}

fn Board.check_not_installed(self, serial: Name) {
  blade = @blades.get(serial) else fail Refusal.unknown(serial)
  if blade.is_installed() { fail Refusal.installed(serial) }
}
