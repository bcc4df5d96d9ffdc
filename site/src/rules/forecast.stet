// When blades reach their towers, and what it costs to send one somewhere else. Every road runs
// through the storage yard, and a blade that's on the road is taken to be halfway along it.
//
// Lateness is always the days by which a blade's `days_to_arrive` overshoots a turbine's date, as
// `days_to_spare_with` works out. The measures differ in which sets and blades they count.
// - An Outlook's `late` says whether a date is kept, on a lane and for a rescue. Only a set that
//   could be installed has one, and all three of its blades count.
// - `days_behind` says whether an option delays a set. Every set has it, and only undamaged blades
//   count. Where a set is `late`, the two agree.
// - The searches rank sets that aren't on a board yet, so they work out what `late` would be from
//   tables of arrivals. See `days_late_at` in chains.stet, and Vacancy in shipment.stet.
import time
import ./blades { Blade, Name, Stage }
import ./board { Board, Route, Turbine, set_size }

pub const port_to_yard_days = 2

// The haul from one tower to another at the same site.
pub const across_site_km = 2

// Whether a turbine can be installed on its date.
pub type Outlook =
  | installed
  | on_time(days_to_spare: Int)
  | late(days: Int)
  | damaged
  | unbalanced
  | short(missing: Int)

pub fn Outlook.keeps_date(self) -> Bool { self is :installed | :on_time(_) }

pub fn Outlook.days_late(self) -> Int {
  if self is :late(days) { days } else { 0 }
}

// Whether the set has no day on which it could be installed.
pub fn Outlook.is_blocked(self) -> Bool { self is :damaged | :unbalanced | :short(_) }

pub fn outlook(board: Board, turbine: Turbine, today: time.Date) -> Outlook {
  // No date is promised for a set that couldn't be approved, or that has a damaged blade.
  claim if result is :on_time(_) { board.is_complete(turbine.name) }
  claim if result is :on_time(_) {
    board.blades_of(turbine).all(blade => not blade.is_damaged())
  }

  // Nor is a turbine passed off as finished.
  claim if result == :installed {
    turbine.serials.size >= 3
      and every serial in turbine.serials { board.blades.get(serial)?.stage == Stage.installed }
  }

  set = board.blades_of(turbine)
  if set.size < set_size { return :short(set_size - set.size) }
  if set.all(blade => blade.is_installed()) { return :installed }
  if set.any(blade => blade.is_damaged()) { return :damaged }
  if not board.is_complete(turbine.name) { return :unbalanced }
  days_to_spare = days_to_spare_with(board, set, turbine, today)
  if days_to_spare < 0 { :late(-days_to_spare) } else { :on_time(days_to_spare) }
}

// How long before the turbine's date the last of these blades could be at its tower. It's
// negative if that blade is late. The blades needn't be a whole set, or the turbine's own.
pub fn days_to_spare_with(board: Board, set: [Blade], turbine: Turbine, today: time.Date) -> Int {
  longest = set.map(blade => days_to_arrive(board, blade, turbine.site, today)).max() else 0
  time.days_between(today, turbine.install_on) - longest
}

// How long after the turbine's date its last undamaged blade could be there, or 0 if none is late.
// Unlike an outlook's days, these are counted for a set that's damaged, out of balance or short.
pub fn days_behind(board: Board, turbine: Turbine, today: time.Date) -> Int {
  spec days_left = time.days_between(today, turbine.install_on)
  claim result >= 0 and every blade in board.blades_of(turbine) {
    blade.is_damaged() or days_to_arrive(board, blade, turbine.site, today) <= days_left + result
  }

  claim result == 0 or any blade in board.blades_of(turbine) {
    not blade.is_damaged()
      and days_to_arrive(board, blade, turbine.site, today) == days_left + result
  }

  sound = board.blades_of(turbine).filter(blade => not blade.is_damaged())
  if sound.is_empty() { 0 } else { max(0, -days_to_spare_with(board, sound, turbine, today)) }
}

// Both measures of one set's date. A set that's blocked can fall behind with no change of outlook.
pub data Standing { outlook: Outlook, days_behind: Int }

pub fn standing(board: Board, turbine: Turbine, today: time.Date) -> Standing {
  Standing {
    outlook: outlook(board, turbine, today),
    days_behind: days_behind(board, turbine, today),
  }
}

// The days from today until a blade could be at a tower of this site, if it isn't damaged.
pub fn days_to_arrive(board: Board, blade: Blade, site: Name, today: time.Date) -> Int {
  if blade.is_installed() { return 0 }
  waiting = if blade.delayed_until() is some(until) { time.days_between(today, until) } else { 0 }
  max(0, waiting) + days_of_travel(board, blade, site)
}

fn days_of_travel(board: Board, blade: Blade, site: Name) -> Int {
  outward: Int = route_to(board, site).days
  sent_to = blade.sent_to else {
    return if blade.stage == :port { port_to_yard_days + outward } else { outward }
  }

  whole_way: Int = route_to(board, sent_to).days
  if sent_to == site {
    if blade.stage == :road { whole_way.ceil_div(2) } else { 0 }
  } else {
    outward + if blade.stage == :road { whole_way.ceil_div(2) } else { whole_way }
  }
}

// The hauling that's added by giving a blade to another turbine, or with none by making it a spare.
// Each turbine needs three deliveries in any case, so only a trip that's wasted counts.
pub fn extra_km(board: Board, blade: Blade, from: Turbine?, to: Turbine?) -> Int {
  claim result >= 0
  claim if blade.sent_to is none { result == 0 }

  if blade.stage == :tower
      and blade.sent_to is some(site)
      and from?.site == site
      and to?.site == site {
    return across_site_km
  }

  max(0, wasted_km(board, blade, to?.site) - wasted_km(board, blade, from?.site))
}

// The way out and the way back, for a blade that was sent to a site where it isn't wanted.
fn wasted_km(board: Board, blade: Blade, wanted_at: Name?) -> Int {
  sent_to = blade.sent_to else return 0
  if wanted_at == sent_to { return 0 }
  km: Int = route_to(board, sent_to).km
  if blade.stage == :road { km } else { 2 * km }
}

fn route_to(board: Board, site: Name) -> Route {
  board.sites.get(site) else panic("the board has every site that it names")
}
