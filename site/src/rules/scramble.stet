// A game of musical chairs for the spares. A set that's waiting takes a group, even one with blades
// that other sets hold, and those sets then wait in their turn. It's over when none is waiting.
import ./dice { Dice }
import ./shipment { Groups, Shipment }

// What it costs to unseat a set. These were tuned on drawn shipments, and the search isn't
// sensitive to them. A set costs more the fewer spares are early enough for it, and more each time
// that it's seated, so that two sets don't go on unseating each other.
const base_price = 100
const rotor_price = 100
const hurry_price = 300
const price_rise = 20

// What else counts against a group.
const missed_date_price = 30
const out_of_yard_price = 10

// A random amount below one of these is added to each price, so that close choices vary. One step
// in `wild_odds` uses the wild one for its first blade, which swamps the prices.
const blade_jitter = 50
const group_jitter = 20
const wild_jitter = 100_000
const wild_odds = 8

// How many blades a step tries as a group's second, and how many that are at hand as its third.
const most_seconds = 100
const most_at_hand = 6

// The effort that a step is charged, which stands in for the time that it takes.
const effort_per_step = 50
const effort_per_candidate = 2
const effort_per_group = 10

pub type Scramble {
  pub readonly groups: Groups,
  // For each spare, the set that holds it.
  holders: List<Size?>,
  waiting: List<Size> = [],
  // For each set, how many of its candidates are early enough, and how often it has been seated.
  reach: List<Size>,
  seatings: List<Int>,
  kept_to_the_yard: Size? = none,
  has_newcomer: Bool = false,
}

// No set may end up later than it is with these groups.
pub fn Scramble.new(shipment: Shipment, groups: Groups) -> Scramble {
  var holders: List<Size?> = List.filled(shipment.spares.size, none)
  for set, group in groups {
    for spare in group { holders[spare] = set }
  }

  reach = shipment.sets().map(set => {
    reach_within(shipment, set, shipment.vacancies[set].days_late_with(groups[set]))
  })

  Scramble { groups, holders, reach, seatings: List.filled(groups.size, 0) }
}

fn reach_within(shipment: Shipment, set: Size, most_late: Int?) -> Size {
  vacancy = shipment.vacancies[set]
  days = most_late else return vacancy.candidates.size
  vacancy.candidates.partition_point(spare => vacancy.days_late[spare] <= days)
}

pub fn Scramble.allow_any_delay(edit self, shipment: Shipment, set: Size) {
  @reach[set] = reach_within(shipment, set, none)
}

pub fn Scramble.keep_to_the_yard(edit self, set: Size) { @kept_to_the_yard = set }

// Has a set give up any group that it has, and wait for one that makes it no later than this.
pub fn Scramble.enter(edit self, shipment: Shipment, set: Size, most_late: Int?) {
  if @groups[set].is_empty() { @has_newcomer = true }
  @reach[set] = reach_within(shipment, set, most_late)
  @unseat(set)
}

fn Scramble.unseat(edit self, set: Size) {
  for spare in replace(edit @groups[set], []) { @holders[spare] = none }
  if not @waiting.has(set) { @waiting.push(set) }
}

pub fn Scramble.is_over(self) -> Bool { @waiting.is_empty() }

// A newcomer may matter more than the sets that it has unseated.
pub fn Scramble.may_be_as_good(self) -> Bool { @has_newcomer or @is_over() }

// Seats one of the waiting sets if it finds a group, and returns the effort that it took.
pub fn Scramble.step(edit self, shipment: Shipment, edit dice: Dice) -> Int {
  set = dice.pick(@waiting)
  vacancy = shipment.vacancies[set]
  allowed = vacancy.candidates[..@reach[set]].filter(
    spare => set != @kept_to_the_yard or not shipment.spares[spare].has_left_yard
  )

  // The group is built round a blade that's cheap to take, or now and then round any.
  jitter = if dice.one_in(wild_odds) { wild_jitter } else { blade_jitter }
  first = allowed.min_by(spare => @price_of(shipment, @holders[spare]) + dice.below(jitter))
    else return effort_per_step + @reach[set]
  groups = @groups_with(shipment, first, allowed, vacancy.needs, edit dice)
  if groups.min_by(it => @price_of_group(shipment, set, it) + dice.below(group_jitter))
      is some(group) {
    @seat(set, group)
  }

  effort_per_step + effort_per_candidate * @reach[set] + effort_per_group * groups.size
}

fn Scramble.seat(edit self, set: Size, group: [Size]) {
  for spare in group {
    if @holders[spare] is some(holder) { @unseat(holder) }
  }

  for spare in group { @holders[spare] = set }
  @groups[set] = group
  @seatings[set] += 1
  @waiting.retain(other => other != set)
}

// Some of the groups that have this blade. There can be millions, so it looks mostly at those whose
// third blade unseats no further set.
fn Scramble.groups_with(
  self,
  shipment: Shipment,
  first: Size,
  allowed: [Size],
  size: Size,
  edit dice: Dice,
) -> List<List<Size>> {
  if size == 1 { return [[first]] }
  partners = allowed.filter(spare => spare != first and shipment.agree(first, spare))
  seconds = dice.some_of(partners, most_seconds)
  if size == 2 { return seconds.map(second => [first, second]) }

  is_partner = Set.of(partners)
  at_hand = dice.some_of(
    partners.filter(spare => @holders[spare] is none or @holders[spare] == @holders[first]),
    most_at_hand,
  )

  var groups = List<List<Size>>()
  for second in seconds {
    var thirds = at_hand + [dice.pick(partners)]
    if @holders[second] is some(holder) {
      thirds += @groups[holder].filter(spare => spare > second and is_partner.has(spare))
    }

    for third in thirds {
      if third != second and shipment.agree(second, third) { groups.push([first, second, third]) }
    }
  }

  groups
}

fn Scramble.price_of_group(self, shipment: Shipment, set: Size, group: [Size]) -> Int {
  days_late = shipment.vacancies[set].days_late_with(group)
  var price = days_late + out_of_yard_price * shipment.out_of_yard(group)
  if days_late > 0 { price += missed_date_price }
  for at, spare in group {
    if group[..at].all(earlier => @holders[earlier] != @holders[spare]) {
      price += @price_of(shipment, @holders[spare])
    }
  }

  price
}

fn Scramble.price_of(self, shipment: Shipment, holder: Size?) -> Int {
  set = holder else return 0
  vacancy = shipment.vacancies[set]
  base_price
    + (if vacancy.is_being_built { rotor_price } else { 0 })
    + hurry_price * (vacancy.candidates.size - @reach[set]) / vacancy.candidates.size
    + price_rise * @seatings[set]
}
