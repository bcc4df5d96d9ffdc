// One model's undamaged spares, and the short sets that they could fill. The searches for a match
// know each spare and each set by its position here.
import time
import ./blades { Balance, Blade, Name, Tolerance }
import ./board { Board, Turbine, set_size }
import ./forecast

pub data Spare { serial: Name, balance: Balance, has_left_yard: Bool }

pub data Vacancy {
  turbine: Name,
  needs: Size,
  is_being_built: Bool,
  // For each spare, how late the set would be if it had to wait for that one and for its own.
  days_late: List<Int>,
  // The spares that agree with what the set has, soonest first.
  candidates: List<Size>,
  // How late it would be if it had the pick of the spares.
  least_late: Int,
}

pub fn Vacancy.is_empty(self) -> Bool { @needs == set_size }

pub fn Vacancy.days_late_with(self, group: [Size]) -> Int {
  var days = 0
  for spare in group { days = max(days, @days_late[spare]) }
  days
}

// The vacancies are in the order that they're due.
pub data Shipment { tolerance: Tolerance, spares: List<Spare>, vacancies: List<Vacancy> }

// `turbines` are in the order that they're due. Those that no best match fills get no vacancy.
pub fn Shipment.new(
  board: Board,
  tolerance: Tolerance,
  spares: [Blade],
  turbines: [Turbine],
  today: time.Date,
) -> Shipment {
  var shipment = Shipment {
    tolerance,
    spares: spares.map(blade => Spare {
      serial: blade.serial,
      balance: blade.balance,
      has_left_yard: blade.stage.has_left_yard(),
    }),
    vacancies: [],
  }

  arrivals = Map.of(
    Set.of(turbines.map(turbine => turbine.site)).keys(),
    site => (site, spares.map(blade => forecast.days_to_arrive(board, blade, site, today))),
  )

  // Three blades that suit one empty set suit them all, so the best match fills the first few.
  var whole_sets_left = spares.size / set_size
  for turbine in turbines {
    is_empty = turbine.serials.is_empty()
    if is_empty and whole_sets_left == 0 { continue }
    days_to_arrive = arrivals.get(turbine.site) else panic("every site has its arrivals")
    vacancy = shipment.vacancy_for(board, turbine, days_to_arrive, today)
    if is_empty {
      whole_sets_left = if vacancy is none { 0 } else { whole_sets_left - 1 }
    }

    if vacancy is some(open) { shipment.vacancies.push(open) }
  }

  shipment
}

// Returns none if no spares would complete the set.
fn Shipment.vacancy_for(
  self,
  board: Board,
  turbine: Turbine,
  days_to_arrive: [Int],
  today: time.Date,
) -> Vacancy? {
  own = board.blades_of(turbine)
  needs = set_size - own.size
  already_late = max(0, -forecast.days_to_spare_with(board, own, turbine, today))
  days_left = time.days_between(today, turbine.install_on)
  days_late = days_to_arrive.map(days => max(already_late, days - days_left))
  candidates = List
    .filled_by(@spares.size, spare => Size(spare))
    .filter(spare => own.all(blade => @tolerance.allows(blade.balance, @spares[spare].balance)))
    .sorted_by(spare => (days_late[spare], @spares[spare].has_left_yard))
  soonest = try @first_group(candidates, needs)
  Vacancy {
    turbine: turbine.name,
    needs,
    is_being_built: board.is_being_built(turbine.name),
    days_late,
    candidates,
    least_late: days_late[soonest[needs - 1]],
  }
}

pub fn Shipment.sets(self) -> List<Size> { List.filled_by(@vacancies.size, set => Size(set)) }

pub fn Shipment.agree(self, a: Size, b: Size) -> Bool {
  @tolerance.allows(@spares[a].balance, @spares[b].balance)
}

// This many spares that agree with each other, from as near the start of the list as can be.
pub fn Shipment.first_group(self, among: [Size], size: Size) -> List<Size>? {
  if size == 0 { return [] }
  for at, last in among {
    partners = among[..at].filter(spare => @agree(spare, last))
    if @first_group(partners, size - 1) is some(others) { return others + [last] }
  }

  none
}

// How good a match is. The lower score is the better, so what's wanted counts down from zero.
pub data Score is Ordered {
  rotors: Int = 0,
  sets: Int = 0,
  filled: List<Size> = [],
  dates_missed: Int = 0,
  days_late: Int = 0,
  out_of_yard: Int = 0,
}

// Counts a set as filled by this group. Sets have to be counted in the order that they're due.
pub fn Score.add(edit self, shipment: Shipment, set: Size, group: [Size]) {
  vacancy = shipment.vacancies[set]
  days_late = vacancy.days_late_with(group)
  if vacancy.is_being_built { @rotors -= 1 }
  @sets -= 1
  @filled.push(set)
  if days_late > 0 { @dates_missed += 1 }
  @days_late += days_late
  @out_of_yard += shipment.out_of_yard(group)
}

pub fn Shipment.out_of_yard(self, group: [Size]) -> Int {
  group.count(spare => @spares[spare].has_left_yard)
}

// The spares for each vacancy, and none for one that stays short.
pub type Groups = List<List<Size>>
