// Proposes spares for all the short sets together. No two models share a spare or a set, so the
// best match is the best for each model.
//
// Nothing here is trusted. The blades that are chosen are turned into a Match, which keeps the
// rules.
import time
import ./best_match
import ./blades { Blade, Name }
import ./board { Board, Turbine, is_short, set_size }
import ./large_match
import ./forecast { Outlook }
import ./matching { Gift, Match }
import ./schedule
import ./shipment { Shipment }

// The effort that all the models share. It takes under a second in a browser.
const usual_effort = 30_000_000

// A few dozen spares need far less.
const most_effort_per_spare = 200_000

// Unless `is_best`, a better match may exist.
pub data Findings { proposed: Match, is_best: Bool }

pub fn find_match(
  board: Board,
  left_out: [Name],
  today: time.Date,
  effort: Int = usual_effort,
) -> Findings {
  claim identical(result.proposed.before, board)

  spares = schedule.spares(board).filter(blade => not blade.is_damaged())
  open = short_sets(board).filter(turbine => reason_to_skip(board, turbine, left_out) is none)
  shipments = board.models.map(
    (model, tolerance) => Shipment(
      board,
      tolerance,
      spares.filter(blade => blade.model == model),
      open.filter(turbine => turbine.model == model),
      today,
    )
  )

  wanted_spares = shipments.sum(it => if it.vacancies.is_empty() { 0 } else { it.spares.size })
  effort_per_spare = min(most_effort_per_spare, effort / max(1, wanted_spares))
  var gifts = List<Gift>(), is_best = true
  for shipment in shipments {
    is_small = shipment.spares.size <= best_match.most_spares
    groups = if is_small {
      best_match.find(shipment)
    } else {
      large_match.find(shipment, effort_per_spare * shipment.spares.size)
    }

    if not is_small and not large_match.is_flawless(shipment, groups) { is_best = false }
    for set, group in groups {
      turbine = shipment.vacancies[set].turbine
      for spare in group.sorted() {
        gifts.push(Gift { serial: shipment.spares[spare].serial, turbine })
      }
    }
  }

  proposed = Match(board, gifts) catch refusal { panic("the match broke a rule: {refusal}") }
  Findings { proposed, is_best }
}

// In the order that they're due, and then by name.
pub fn short_sets(board: Board) -> List<Turbine> {
  claim every turbine in result { board.turbines.get(turbine.name) == turbine }
  claim every name: Name {
    is_short(board, name) == any turbine in result { turbine.name == name }
  }

  board.turbines.values()
    .filter(turbine => turbine.serials.size < set_size)
    .sorted_by(turbine => (turbine.install_on, turbine.name))
}

// Why a short set stays short.
pub type Reason = left_out | damaged | disagree | no_spares

fn reason_to_skip(board: Board, turbine: Turbine, left_out: [Name]) -> Reason? {
  (own, tolerance) = (board.blades_of(turbine), board.tolerance_of(turbine))
  if left_out.has(turbine.name) { return :left_out }
  if own.any(blade => blade.is_damaged()) { return :damaged }
  if own is [a, b] and not tolerance.allows(a.balance, b.balance) { return :disagree }
  none
}

// What a match does for one short set. `turbine` is as it would be afterward.
pub data Line { turbine: Turbine, new_blades: List<Blade>, outlook: Outlook, stays_short: Reason? }

// Has a line for each set that's short now. They're read off the board that would be saved.
pub fn lines(proposed: Match, left_out: [Name], today: time.Date) -> List<Line> {
  // The new blades that are shown for each set are just those that it would be given.
  claim every line in result { shows_its_gifts(line, proposed) }
  claim every gift in proposed.gifts {
    any line in result { line.turbine.name == gift.turbine }
  }

  claim every line in result {
    line.outlook == forecast.outlook(proposed.after, line.turbine, today)
  }

  short_sets(proposed.before).map(was => line_for(proposed, was, left_out, today))
}

spec fn shows_its_gifts(line: Line, proposed: Match) -> Bool {
  proposed.after.turbines.get(line.turbine.name) == line.turbine
    and (line.stays_short is none) == not line.new_blades.is_empty()
    and every serial: Name {
      (any blade in line.new_blades { blade.serial == serial }) == any gift in proposed.gifts {
        gift.serial == serial and gift.turbine == line.turbine.name
      }
    }
}

fn line_for(proposed: Match, was: Turbine, left_out: [Name], today: time.Date) -> Line {
  proved require proposed.before.turbines.get(was.name) == was
  claim result.turbine.name == was.name and shows_its_gifts(result, proposed)
  claim result.outlook == forecast.outlook(proposed.after, result.turbine, today)

  turbine = proposed.after.turbines.get(was.name) else panic("a match removes no turbine")
  new_blades = proposed.after.blades_of(turbine).filter(blade => not was.serials.has(blade.serial))
  prove every serial: Name {
    (any blade in new_blades { blade.serial == serial })
      == (proposed.after.is_in_set(serial, was.name)
        and not proposed.before.is_in_set(serial, was.name))
  }

  reason = reason_to_skip(proposed.before, was, left_out) else :no_spares
  Line {
    turbine,
    new_blades,
    outlook: forecast.outlook(proposed.after, turbine, today),
    stays_short: if new_blades.is_empty() { reason } else { none },
  }
}
