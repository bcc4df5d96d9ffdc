// The blades and sets of one model, with all that the search for swaps needs to know about them
// worked out once. The search knows each by its position in these lists.
import time
import ./blades { Blade, Tolerance }
import ./board { Board, Turbine }
import ./forecast { Outlook }

pub data Pool {
  tolerance: Tolerance,
  blades: List<Blade>,
  // For each blade, the set that it's in now.
  homes: List<Size?>,
  spares: List<Size>,
  sets: List<PoolSet>,
  // The set to mend.
  target: Size,
  // For each site, and then for each blade.
  trips: List<List<Trip>>,
  km_to_spares: List<Int>,
}

pub data PoolSet {
  turbine: Turbine,
  members: List<Size>,
  outlook: Outlook,
  // How many of the sets are due after this one.
  urgency: Int,
  site: Size,
  days_left: Int,
}

pub data Trip { days: Int, extra_km: Int }

pub fn Pool.new(board: Board, target: Turbine, today: time.Date) -> Pool {
  blades = board.blades.values().filter(blade => blade.model == target.model)
  turbines = board.turbines.values().filter(turbine => turbine.model == target.model)

  // A trip is the same to any turbine of a site, so the first stands for them all.
  firsts = board.sites.keys().filter_map(site => turbines.first_where(it => it.site == site))
  sets = turbines.map(turbine => PoolSet {
    turbine,
    members: turbine.serials.filter_map(serial => blades.find_where(it => it.serial == serial)),
    outlook: forecast.outlook(board, turbine, today),
    urgency: turbines.count(other => other.install_on > turbine.install_on),
    site: firsts.find_where(it => it.site == turbine.site) else panic("its site is on the board"),
    days_left: time.days_between(today, turbine.install_on),
  })

  var homes = List<Size?>.filled(blades.size, none)
  for position, set in sets {
    for member in set.members { homes[member] = position }
  }

  positions = List.filled_by(blades.size, at => Size(at))
  owners = homes.map(home => home.map(set => turbines[set]))
  Pool {
    tolerance: board.tolerance_of(target),
    trips: firsts.map(first => positions.map(at => Trip {
      days: forecast.days_to_arrive(board, blades[at], first.site, today),
      extra_km: forecast.extra_km(board, blades[at], owners[at], copy first),
    })),
    km_to_spares: positions.map(at => forecast.extra_km(board, blades[at], owners[at], none)),
    spares: positions.filter(at => homes[at] is none),
    homes,
    blades,
    sets,
    target: turbines.find_where(it => it.name == target.name) else panic("no such turbine"),
  }
}

pub fn Pool.all_blades(self) -> List<Size> { List.filled_by(@blades.size, at => Size(at)) }

pub fn Pool.fits(self, blade: Size, members: [Size]) -> Bool {
  members.all(member => @tolerance.allows(@blades[blade].balance, @blades[member].balance))
}

pub fn Pool.is_being_built(self, set: Size) -> Bool {
  @sets[set].members.any(member => @blades[member].is_installed())
}

// The target's damaged blades go back to the yard in every chain, so their trips can't tell one
// from another.
pub fn Pool.extra_km(self, blade: Size, to: Size?) -> Int {
  if @blades[blade].is_damaged() and @homes[blade] == @target { return 0 }
  if to is some(set) { @trips[@sets[set].site][blade].extra_km } else { @km_to_spares[blade] }
}
