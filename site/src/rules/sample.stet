// The made-up project that a first visit shows. It has one damaged blade and one delayed one, so
// that there's something to mend. Its dates are counted from the day that it's opened.
import time
import ./blades { Balance, Name, Stage, Tolerance }
import ./board { Board, Route }

const kestrel = "Kestrel 81"
const osprey = "Osprey 68"

// Each has its name, model and site, and the days until its installation.
const sample_turbines: List<(Name, Name, Name, Int)> = [
  ("GM-01", kestrel, "Gull Moor", -3),
  ("GM-02", kestrel, "Gull Moor", 1),
  ("GM-03", kestrel, "Gull Moor", 5),
  ("SF-01", osprey, "Saltcote Fen", 8),
  ("HR-01", kestrel, "Harrow Ridge", 11),
  ("HR-02", kestrel, "Harrow Ridge", 15),
  ("SF-02", osprey, "Saltcote Fen", 19),
  ("HR-03", kestrel, "Harrow Ridge", 22),
  ("SF-03", osprey, "Saltcote Fen", 26),
]

// Each has its serial, model, mass, moment, turbine and stage.
const sample_blades: List<(Name, Name, Int, Int, Name?, Stage)> = [
  ("K-101", kestrel, 21_262, 511_700, "GM-01", :installed),
  ("K-102", kestrel, 21_281, 512_350, "GM-01", :installed),
  ("K-103", kestrel, 21_299, 512_100, "GM-01", :installed),
  ("K-104", kestrel, 21_318, 513_200, "GM-02", :installed),
  ("K-105", kestrel, 21_337, 512_850, "GM-02", :tower),
  ("K-106", kestrel, 21_352, 513_550, "GM-02", :tower),
  ("K-107", kestrel, 21_400, 514_600, "GM-03", :tower),
  ("K-108", kestrel, 21_425, 515_100, "GM-03", :road),
  ("K-109", kestrel, 21_412, 514_300, "GM-03", :yard),
  ("K-110", kestrel, 21_440, 515_500, "HR-01", :road),
  ("K-111", kestrel, 21_470, 516_000, "HR-01", :road),
  ("K-112", kestrel, 21_484, 516_400, "HR-01", :yard),
  ("K-113", kestrel, 21_452, 515_700, "HR-02", :yard),
  ("K-114", kestrel, 21_496, 516_200, "HR-02", :yard),
  ("K-115", kestrel, 21_505, 516_750, "HR-02", :yard),
  ("K-116", kestrel, 21_538, 517_300, "HR-03", :yard),
  ("K-117", kestrel, 21_570, 517_900, "HR-03", :port),
  ("K-118", kestrel, 21_584, 518_300, "HR-03", :port),
  ("K-119", kestrel, 21_612, 518_800, none, :yard),
  ("K-120", kestrel, 21_428, 517_050, none, :port),
  ("P-201", osprey, 14_820, 296_400, "SF-01", :yard),
  ("P-202", osprey, 14_838, 296_750, "SF-01", :yard),
  ("P-203", osprey, 14_855, 296_900, "SF-01", :port),
  ("P-204", osprey, 14_846, 297_150, "SF-02", :yard),
  ("P-205", osprey, 14_872, 297_400, "SF-02", :yard),
  ("P-206", osprey, 14_885, 297_600, "SF-02", :port),
  ("P-207", osprey, 14_760, 295_200, "SF-03", :port),
  ("P-208", osprey, 14_778, 295_650, "SF-03", :port),
  ("P-209", osprey, 14_790, 295_500, "SF-03", :port),
  ("P-210", osprey, 14_930, 298_500, none, :yard),
]

pub fn sample_board(today: time.Date) -> Board {
  build(today) catch refusal { panic("the sample breaks a rule: {refusal}") }
}

fn build(today: time.Date) -> Board {
  var board = Board()
  board.add_model(kestrel, Tolerance { mass: 60, moment: 1200 })
  board.add_model(osprey, Tolerance { mass: 50, moment: 900 })
  board.add_site("Gull Moor", Route { km: 64, days: 2 })
  board.add_site("Harrow Ridge", Route { km: 118, days: 3 })
  board.add_site("Saltcote Fen", Route { km: 36, days: 1 })
  for (name, model, site, days) in sample_turbines {
    board.add_turbine(name, model, site, days_after(today, days))
  }

  for (serial, model, mass, moment, turbine, _) in sample_blades {
    board.add_blade(serial, model, Balance { mass, moment })
    if turbine is some(name) { board.assign(serial, name) }
  }

  // The last set is left for the visitor to approve.
  for (name, _, _, _) in sample_turbines[..sample_turbines.size - 1] { board.approve(name) }
  for (serial, _, _, _, _, stage) in sample_blades { board.move_to(serial, stage) }
  board.set_damaged("K-109", true)
  board.set_delay("P-203", days_after(today, 11))
  board
}

fn days_after(today: time.Date, days: Int) -> time.Date {
  today.plus_days(days) else panic("the calendar goes on for another month")
}
