import ./fixtures { add_set, day, empty_yard, target_of }

fn outlook_of(board: Board, name: Name) -> Outlook {
  outlook(board, board.turbines.get(name) else panic("no such turbine"), day(0))
}

// A blade of a turbine at Far, which is 100 km and three days from the yard.
fn blade_at(stage: Stage) -> (Board, Blade) {
  var board = empty_yard()
  {
    add_set(edit board, "A", [100, 100, 100], stage: stage)
    add_set(edit board, "SameSite", [])
    add_set(edit board, "OtherSite", [], site: "Near")
  } catch e {
    panic("{e}")
  }

  blade = copy (board.blades.get("A1") else panic("it was just added"))
  (board, blade)
}

fn days_from(stage: Stage, site: Name) -> Int {
  (board, blade) = blade_at(stage)
  days_to_arrive(board, blade, site, day(0))
}

fn km_from(stage: Stage, to: Name) -> Int {
  (board, blade) = blade_at(stage)
  extra_km(board, blade, board.turbines.get("A"), board.turbines.get(to))
}

const before_installing: List<Stage> = [:port, :yard, :road, :tower]

test "a blade takes what's left of its road, or comes back by the yard" {
  expect before_installing.map(stage => days_from(stage, "Far")) == [5, 3, 2, 0]
  expect before_installing.map(stage => days_from(stage, "Near")) == [3, 1, 3, 4]
}

test "only a blade that has left the yard costs extra hauling" {
  expect before_installing.map(stage => km_from(stage, "OtherSite")) == [0, 0, 100, 200]
  expect before_installing.map(stage => km_from(stage, "SameSite")) == [0, 0, 0, 2]
  expect before_installing.map(stage => km_from(stage, "NoTurbine")) == [0, 0, 100, 200]
}

test "a trip back isn't counted again when a recalled blade is given a set" {
  var board = blade_at(:tower).0
  board.unassign("A1")
  blade = board.blades.get("A1") else panic("it's a spare")
  expect extra_km(board, blade, none, board.turbines.get("OtherSite")) == 0
  expect extra_km(board, blade, none, board.turbines.get("SameSite")) == 0
}

test "a date is kept if the slowest blade arrives on the day" {
  var board = empty_yard()
  add_set(edit board, "A", [100, 100, 100], due: 5)
  expect outlook_of(board, "A") == :on_time(2)
  board.set_delay("A2", day(2))
  expect outlook_of(board, "A") == :on_time(0)
  board.set_delay("A2", day(3))
  expect outlook_of(board, "A") == :late(1)

  // A delay that has run out doesn't bring the blade any sooner.
  for serial in ["A1", "A2", "A3"] { board.set_delay(serial, day(-9)) }
  expect outlook_of(board, "A") == :on_time(2)
}

test "a set that's short, unbalanced or damaged has no date" {
  var board = empty_yard()
  add_set(edit board, "A", [100])
  add_set(edit board, "B", [100, 100, 111])
  add_set(edit board, "C", [100, 100, 100])
  board.set_damaged("C3", true)
  expect outlook_of(board, "A") == :short(2)
  expect outlook_of(board, "B") == :unbalanced
  expect outlook_of(board, "C") == :damaged
}

test "a date that has passed is late until the last blade is up" {
  var board = empty_yard()
  add_set(edit board, "A", [100, 100, 100], due: -2, stage: :tower)
  board.move_to("A1", :installed)
  board.move_to("A2", :installed)
  expect outlook_of(board, "A") == :late(2)
  board.move_to("A3", :installed)
  expect outlook_of(board, "A") == :installed
}

test "a blade that's coming back is halfway to the yard, unless its site wants it again" {
  var board = blade_at(:tower).0
  board.assign("A1", "OtherSite")
  board.move_to("A1", :road)
  blade = board.blades.get("A1") else panic("it's on the board")
  expect blade.sent_to == "Far"
  expect days_to_arrive(board, blade, "Near", day(0)) == 2 + 1
  expect days_to_arrive(board, blade, "Far", day(0)) == 2
}

test "a blocked set has no days in its outlook, but is behind by its undamaged blades" {
  var board = empty_yard()
  add_set(edit board, "A", [100, 100, 100], due: 5)
  board.set_delay("A1", day(4))
  board.set_delay("A2", day(9))
  expect standing(board, target_of(board), day(0)) == Standing { outlook: :late(7), days_behind: 7 }
  board.set_damaged("A2", true)
  expect standing(board, target_of(board), day(0)) == Standing { outlook: :damaged, days_behind: 2 }
}
