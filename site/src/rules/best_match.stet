// Finds the best match of a few spares. It goes through the sets in the order that they're due, and
// keeps the best way to use each subset of the spares so far.
import ./shipment { Groups, Score, Shipment }

pub const most_spares = 12

// Some sets, which the score lists, and the group for each of them.
data Partial { score: Score = Score {}, groups: List<List<Size>> = [] }

pub fn find(shipment: Shipment) -> Groups {
  require shipment.spares.size <= most_spares

  // A subset's position has a bit for each of its spares.
  var best: List<Partial?> = List.filled(1 << shipment.spares.size, none)
  best[0] = Partial {}
  for set, vacancy in shipment.vacancies {
    groups = all_groups(shipment, vacancy.candidates, vacancy.needs)
    subsets = groups.map(group => group.sum(spare => 1 << spare))

    // Going downward, nothing that fills this set is built on again.
    for used in reverse 0..best.size {
      partial = copy (best[used] else continue)
      for at, subset in subsets {
        if (used & subset) != 0 { continue }
        var score = copy partial.score
        score.add(shipment, set, groups[at])
        if best[used | subset] is some(rival) and rival.score <= score { continue }
        best[used | subset] = Partial { score, groups: partial.groups + [groups[at]] }
      }
    }
  }

  winner = best.filter_map(it => it).min_by(it => it.score) else panic("one fills nothing")
  var chosen: Groups = List.filled(shipment.vacancies.size, [])
  for at, set in winner.score.filled { chosen[set] = winner.groups[at] }
  chosen
}

// Every way to choose this many spares that agree with each other.
fn all_groups(shipment: Shipment, among: [Size], size: Size) -> List<List<Size>> {
  if size == 0 { return [[]] }
  var groups = List<List<Size>>()
  for at, last in among {
    partners = among[..at].filter(spare => shipment.agree(spare, last))
    for others in all_groups(shipment, partners, size - 1) { groups.push(others + [last]) }
  }

  groups
}
