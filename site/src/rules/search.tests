import ./blades { Name }
import ./board { Route }
import ./fixtures { add_set, add_spare, day, empty_yard, serials_of }

fn find(board: Board, name: Name, effort: Int = usual_effort) -> Findings {
  find_regroupings(
    board,
    board.turbines.get(name) else panic("no such turbine"),
    day(0),
    effort: effort,
  )
}

// Each option as its swaps, such as "A3>spare B1>A", and then the sets that it leaves incomplete.
fn options(board: Board, name: Name) -> List<Text> {
  find(board, name).options.map(option => {
    swaps = option.swaps.map(swap => "{swap.serial}>{swap.to else "spare"}")
    (swaps + option.left_incomplete.map(short => "({short} short)")).join(" ")
  })
}

// A3 is damaged, and A needs a blade of 95 to 110 kg in its place.
fn damaged_yard() -> Board {
  var board = empty_yard()
  {
    add_set(edit board, "A", [100, 105, 100], due: 10)
    board.set_damaged("A3", true)
  } catch e {
    panic("{e}")
  }

  board
}

test "a spare that fits is taken, unless it's damaged or of another model" {
  var board = damaged_yard()
  add_spare(edit board, "Heavy", 111)
  add_spare(edit board, "Cracked", 100)
  board.set_damaged("Cracked", true)
  board.add_blade("Other", "O", fixtures.weighing(100))
  expect options(board, "A").is_empty()
  add_spare(edit board, "S", 110)
  expect options(board, "A") == ["A3>spare S>A"]
}

test "a longer chain in the yard comes before a shorter one that turns a truck round" {
  var board = damaged_yard()
  add_set(edit board, "R", [96, 90, 88], site: "Near", stage: :road)
  add_spare(edit board, "Light", 85)
  add_set(edit board, "B", [110, 118, 120])
  add_set(edit board, "C", [127, 135, 136], due: 30)
  add_spare(edit board, "Heavy", 144)
  expect options(board, "A")
    == ["A3>spare B1>A C1>B Heavy>C", "A3>spare R1>A Light>R", "A3>spare B1>A (B short)"]
}

test "a delayed blade is traded to a set that can wait for it" {
  var board = empty_yard()
  add_set(edit board, "A", [100, 105, 110], due: 5)
  add_set(edit board, "Soon", [108, 114, 115], due: 9)
  add_set(edit board, "Later", [109, 114, 115], due: 10)
  board.set_delay("A3", day(7))

  // Soon can't wait for A3, so borrowing from it takes a third swap.
  expect options(board, "A")[..2] == ["Later1>A A3>Later", "Soon1>A Later2>Soon A3>Later"]
}

test "with no spare, the set that's needed last is borrowed from, and that's said" {
  var board = damaged_yard()
  add_set(edit board, "B", [110, 118, 120], due: 15)
  add_set(edit board, "C", [110, 118, 120], due: 40)
  expect options(board, "A") == ["A3>spare C1>A (C short)", "A3>spare B1>A (B short)"]
}

test "a partly built rotor gives up no installed blade, and is never left short" {
  var board = damaged_yard()
  add_set(edit board, "B", [100, 110, 110], stage: :tower)
  board.move_to("B1", :installed)
  board.move_to("B2", :installed)
  expect options(board, "A").is_empty()
}

test "two damaged blades are both replaced, by blades that agree with each other" {
  var board = damaged_yard()
  board.set_damaged("A2", true)
  add_spare(edit board, "Light", 91)
  add_spare(edit board, "Heavy", 109)
  expect options(board, "A").is_empty()
  add_spare(edit board, "S", 103)
  expect options(board, "A")[0] == "A2>spare A3>spare Heavy>A S>A"
}

test "one set can give two blades, and be refilled with two spares" {
  var board = damaged_yard()
  board.set_damaged("A2", true)
  add_set(edit board, "B", [108, 109, 118])
  add_spare(edit board, "S", 125)
  add_spare(edit board, "T", 126)
  expect options(board, "A")[0] == "A2>spare A3>spare B1>A B2>A S>B T>B"
}

test "a set that's left short also refills another, whichever of them was entered first" {
  var board = empty_yard()
  add_set(edit board, "A", [100, 100, 100])
  for serial in ["A1", "A2"] { board.set_damaged(serial, true) }

  // Only B1 and C1 suit A. B2 can take C1's place, but no blade of C can take B1's.
  for name in each(["B", "C"], ["C", "B"]) {
    add_set(edit board, name, if name == "B" { [108, 115, 111] } else { [110, 120, 120] })
  }

  board.remeasure("B3", fixtures.weighing(111, moment: 5100))
  for serial in ["C2", "C3"] {
    board.remeasure(serial, fixtures.weighing(120, moment: 4950))
  }

  best = find(board, "A").options[0]
  expect best.left_incomplete == ["B"]
  expect ["A", "B", "C"].map(name => serials_of(best.after, name)) == ["A3 B1 C1", "B3", "B2 C2 C3"]
}

test "a chain is still found among thirty sets that nearly all match their neighbors" {
  var board = damaged_yard()
  for number in 0..30 {
    add_set(edit board, "T{number}-", [100 + number, 102 + number, 104 + number])
  }

  add_spare(edit board, "S", 139)
  best = find(board, "A").options[0]
  expect best.left_incomplete.is_empty() and best.swaps.size == 5
}

test "an empty set is made up from spares, and an unbalanced one drops its odd blade" {
  var board = empty_yard()
  add_set(edit board, "A", [])
  add_set(edit board, "B", [200, 230, 205])
  for mass in [100, 120, 104, 208, 109] { add_spare(edit board, "S{mass}", mass) }
  expect options(board, "A") == ["S100>A S104>A S109>A"]
  expect options(board, "B")
    == ["B2>spare S208>B", "B1>spare B2>spare B3>spare S100>B S104>B S109>B"]
}

test "nothing is offered for a set that's on time, or that no blade could reach sooner" {
  var board = empty_yard()
  add_set(edit board, "A", [100, 100, 100], due: 3)
  add_set(edit board, "B", [100, 100, 100], due: 2)
  add_spare(edit board, "S", 100)
  expect options(board, "A").is_empty() and options(board, "B").is_empty()
}

test "a search that runs out of effort still has the short chains, and says how far it got" {
  var board = damaged_yard()
  for number in 0..8 { add_set(edit board, "T{number}-", [100, 100, 100]) }
  add_spare(edit board, "S", 100)
  findings = find(board, "A", effort: 500)
  expect findings.options[0].swaps.map(swap => swap.serial) == ["A3", "S"]
  expect findings.longest_tried == 2
}

test "the set that can lend in time is found behind twenty that can't" {
  var board = empty_yard()
  add_set(edit board, "A", [100, 100, 100], due: 4, stage: :port)
  for number in 0..20 {
    add_set(edit board, "T{number}-", [100, 100, 100], stage: :port)
  }

  add_set(edit board, "Y", [100, 100, 100])
  expect options(board, "A").first() == "Y1>A Y2>A Y3>A A1>Y A2>Y A3>Y"

  // Blades that don't agree can't be traded.
  board.remeasure("A1", fixtures.weighing(80))
  expect options(board, "A").first() == "A2>spare A3>spare Y1>A Y2>A Y3>A A1>Y (Y short)"
}

test "three spares in the yard are found behind ninety that would come too late" {
  var board = empty_yard()
  add_set(edit board, "A", [], due: 4)
  for number in 0..90 { board.add_blade("P{number}", "K", fixtures.weighing(100)) }
  for serial in ["X", "Y", "Z"] { add_spare(edit board, serial, 100) }
  expect options(board, "A").first() == "X>A Y>A Z>A"
}

test "a chain that displaces several others doesn't let worse ones in" {
  // Here the best chain is found late, and moves only blades that the three before it all moved.
  found = find(fixtures.troubled_board(27_943), "A").options
  expect found.size == 3
  for option in found {
    expect option.effects(day(0)).any(effect => effect.turbine.name == "A" and effect.is_rescue())
  }
}

// The sets A, B and C are due on March 5, 20 and 25, all at a site that's 50 km and a day from the
// yard. So a blade at one's tower is 2 km from the others.
fn neighbors(sets: [List<Int>], spares: [Int], damaged: [Text]) -> Board {
  var board = empty_yard()
  board.add_site("Site", Route { km: 50, days: 1 })
  for index, masses in sets {
    add_set(edit board, ["A", "B", "C"][index], masses, due: [4, 19, 24][index], site: "Site")
  }

  for index, mass in spares { add_spare(edit board, "S{index + 1}", mass) }
  for serial in damaged { board.set_damaged(serial, true) }
  board
}

fn first_km(board: Board) -> Int { find(board, "A").options[0].extra_km() }

test "a set with a damaged blade trades the other two for a whole set" {
  var board = neighbors([[100, 100, 100], [150, 150, 150]], [], ["A3"])
  for serial in ["A1", "A2", "B1", "B2", "B3"] { board.move_to(serial, :tower) }
  expect options(board, "A")[0] == "A3>spare B1>A B2>A B3>A A1>B A2>B (B short)"
  expect first_km(board) == 10
}

test "another set sends a sound blade to the spares, so that it stays whole" {
  board = neighbors([[100, 100, 100], [110, 115, 120]], [128, 130], ["A3"])
  expect options(board, "A")[0] == "A3>spare B2>spare B1>A S1>B S2>B"
}

test "two other sets trade with each other, so that both stay whole" {
  board = neighbors([[100, 100, 100], [110, 115, 120], [124, 116, 114]], [130], ["A3"])
  expect options(board, "A")[0] == "A3>spare B1>A C1>B S1>B B2>C"
}

test "a set that's left short gets a blade back" {
  var board = neighbors([[100, 100, 100], [115, 116, 108]], [124], ["A2", "A3"])
  board.move_to("A1", :tower)
  expect options(board, "A")[0] == "A2>spare A3>spare B1>A B2>A S1>A A1>B (B short)"
  expect first_km(board) == 2
  expect find(board, "A").options[0].effects(day(0))[1].now.outlook == :short(1)
}

test "another set takes a delayed blade that's already at its site, to save the haul back" {
  var board = neighbors([[100, 100, 100], [100, 100, 100]], [100], [])
  board.move_to("A3", :tower)
  board.set_delay("A3", day(10))
  expect options(board, "A")[0] == "B1>A A3>B"

  // Now none of B's blades could be at A in time.
  for serial in ["B1", "B2", "B3"] { board.set_delay(serial, day(10)) }
  expect options(board, "A")[0] == "B1>spare S1>A A3>B"
  expect first_km(board) == 2
}
