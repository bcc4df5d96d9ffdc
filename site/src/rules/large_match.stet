// Finds a good match of many spares. It tries again and again to mend one flaw in the best match so
// far, by a scramble, and keeps whatever is no worse. It counts its effort and never reads the
// clock, so the same board always gives the same match. A change to any number here or in
// scramble.stet, or to the order in which the dice are thrown, can change that match.
import ./dice { Dice }
import ./scramble { Scramble }
import ./shipment { Groups, Score, Shipment }

// The first pass keeps back half of the effort, and gives each set an eighth of what it has left
// to spend. It turns that into steps by a guess at what one takes, besides a look at each spare.
const kept_back_divisor = 2
const one_set_divisor = 8
const guessed_step_effort = 1000
const fewest_first_steps = 4

// After that, filling a set matters more than any date, so dates wait for the last third.
const improving_divisor = 3

// Most flaws take a few steps to mend or can't be mended, so a scramble that's twice as long is
// tried half as often.
const shortest_scramble = 16
const most_doublings = 8

// The most sets that one scramble tries to add.
const most_newcomers = 5

// The effort that's charged for each set, to start a scramble and to score a match.
const setup_effort_per_set = 20
const scoring_effort_per_set = 3

type Search { best: Groups, score: Score = Score {}, dice: Dice = Dice(), effort_left: Int }

pub fn find(shipment: Shipment, effort: Int) -> Groups {
  var search = Search { best: List.filled(shipment.vacancies.size, []), effort_left: effort }
  search.fill_without_delay(shipment, effort_to_keep: effort / kept_back_divisor)
  search.fill_from_leftovers(shipment)

  var round = 0
  while search.effort_left > 0 and not is_flawless(shipment, search.best) {
    round += 1
    steps = shortest_scramble << min(most_doublings, round.trailing_zeros())
    unfilled = worth_filling(shipment, search.best)
    flawed = shipment.sets().filter(set => has_poor_group(shipment, search.best, set))
    is_time_to_fill = search.effort_left > effort / improving_divisor
    if flawed.is_empty() or (not unfilled.is_empty() and is_time_to_fill) {
      search.try_to_fill(shipment, unfilled, steps)
    } else {
      search.try_to_improve(shipment, search.dice.pick(flawed), steps)
    }
  }

  search.fill_from_leftovers(shipment)
  search.best
}

// No match could be better than one that does as well for each set as if it were the only one.
pub fn is_flawless(shipment: Shipment, groups: Groups) -> Bool {
  shipment.sets()
    .all(set => not groups[set].is_empty() and not has_poor_group(shipment, groups, set))
}

fn has_poor_group(shipment: Shipment, groups: Groups, set: Size) -> Bool {
  vacancy = shipment.vacancies[set]
  vacancy.days_late_with(groups[set]) > vacancy.least_late or shipment.out_of_yard(groups[set]) > 0
}

// The sets that aren't filled, but of the empty ones only the first, since those go in turn.
fn worth_filling(shipment: Shipment, groups: Groups) -> List<Size> {
  unfilled = shipment.sets().filter(set => groups[set].is_empty())
  first_empty = unfilled.first_where(set => shipment.vacancies[set].is_empty())
  unfilled.filter(set => set == first_empty or not shipment.vacancies[set].is_empty())
}

// Adds the sets one at a time, each no later than it has to be. On most real shipments, that's all.
fn Search.fill_without_delay(edit self, shipment: Shipment, effort_to_keep: Int) {
  in_turn = shipment.sets().sorted_by(set => {
    (not shipment.vacancies[set].is_being_built, shipment.vacancies[set].needs)
  })

  for set in in_turn {
    if @effort_left <= 0 { return }
    if @best.sum(group => group.size) + shipment.vacancies[set].needs > shipment.spares.size {
      continue
    }

    var scramble = Scramble(shipment, @best)
    scramble.enter(shipment, set, most_late: shipment.vacancies[set].least_late)

    // A set that can't be filled would otherwise use up the effort that the next ones need.
    effort_to_spend = (@effort_left - effort_to_keep) / one_set_divisor
    steps = effort_to_spend / (guessed_step_effort + shipment.spares.size)
    @run(shipment, edit scramble, steps: max(fewest_first_steps, steps))
  }
}

// Giving up one set can make room for two, so this may enter several.
fn Search.try_to_fill(edit self, shipment: Shipment, unfilled: [Size], steps: Int) {
  var scramble = Scramble(shipment, @best)
  if @dice.toss() {
    for set in shipment.sets() { scramble.allow_any_delay(shipment, set) }
  }

  count = if @dice.toss() { 1 } else { 2 + @dice.below(most_newcomers - 1) }
  for _ in 0..count {
    scramble.enter(shipment, @dice.pick(unfilled), most_late: none)
  }

  @run(shipment, edit scramble, steps)
}

// Asks for an earlier date for this set, or for fewer blades that have left the yard.
fn Search.try_to_improve(edit self, shipment: Shipment, set: Size, steps: Int) {
  var scramble = Scramble(shipment, @best)

  // It may pay to delay the sets that are late already, or to miss another date in this one's
  // place.
  (may_delay_late, may_delay_any) = @dice.pick([(false, false), (true, false), (true, true)])
  for other, vacancy in shipment.vacancies {
    if may_delay_any or (may_delay_late and vacancy.days_late_with(@best[other]) > 0) {
      scramble.allow_any_delay(shipment, other)
    }
  }

  vacancy = shipment.vacancies[set]
  days_late = vacancy.days_late_with(@best[set])
  sooner = max(vacancy.least_late, days_late - 1)
  scramble.enter(shipment, set, most_late: @dice.pick([vacancy.least_late, sooner, days_late]))
  if @dice.toss() { scramble.keep_to_the_yard(set) }
  @run(shipment, edit scramble, steps)
}

fn Search.run(edit self, shipment: Shipment, edit scramble: Scramble, steps: Int) {
  @effort_left -= shipment.spares.size + setup_effort_per_set * shipment.vacancies.size
  for _ in 0..steps {
    @effort_left -= scramble.step(shipment, edit @dice)
    if scramble.may_be_as_good() { @offer(shipment, scramble.groups) }
    if scramble.is_over() or @effort_left <= 0 { return }
  }
}

fn Search.offer(edit self, shipment: Shipment, groups: Groups) {
  @effort_left -= scoring_effort_per_set * groups.size
  var score = Score {}
  for set, group in groups {
    if not group.is_empty() { score.add(shipment, set, group) }
  }

  if score <= @score { (@best, @score) = (groups, score) }
}

// However little effort there was, no set stays short that the spares left over could fill, and no
// empty set is passed over for a later one.
fn Search.fill_from_leftovers(edit self, shipment: Shipment) {
  var groups = copy @best, used = Set.of(@best.flat_map(group => group)), has_whole_sets = true
  for set, vacancy in shipment.vacancies {
    if not groups[set].is_empty() { continue }
    if has_whole_sets or not vacancy.is_empty() {
      leftovers = vacancy.candidates.filter(spare => not used.has(spare))
      groups[set] = shipment.first_group(leftovers, vacancy.needs) else []
      for spare in groups[set] { used.add(spare) }
    }

    if vacancy.is_empty() and groups[set].is_empty() {
      has_whole_sets = false
      last = shipment.sets()
        .last_where(it => shipment.vacancies[it].is_empty() and not groups[it].is_empty())
      if last is some(later) and later > set { groups.swap(set, later) }
    }
  }

  @offer(shipment, groups)
}
