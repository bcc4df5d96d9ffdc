import ./fixtures { add_set, add_spare, day, empty_yard, serials_of, weighing }

test "a set is approved only with three blades that all agree" {
  var board = empty_yard()
  add_set(edit board, "A", [100, 105, 110])
  expect board.is_approved("A")

  // Each blade is close to the middle one, but the outer two are too far apart.
  add_set(edit board, "B", [100, 106, 111])
  expect board.approve("B") fails :not_balanced("B")

  add_set(edit board, "C", [100, 100])
  expect board.approve("C") fails :not_balanced("C")
  board.add_blade("X", "K", weighing(100, moment: 5101))
  board.assign("X", "C")
  expect board.approve("C") fails :not_balanced("C")
}

test "a set takes no fourth blade, and none of another model" {
  var board = empty_yard()
  add_set(edit board, "A", [100, 100, 100])
  add_set(edit board, "B", [100])
  board.add_blade("X", "O", weighing(100))
  expect board.assign("B1", "A") fails :set_full("A")
  expect board.assign("X", "B") fails :wrong_model("X", "B")
  expect board.add_blade("A1", "K", weighing(100)) fails :name_taken("A1")
}

test "a blade that joins a set leaves its old one, which loses its approval" {
  var board = empty_yard()
  add_set(edit board, "A", [100, 100, 100])
  add_set(edit board, "B", [100])
  board.assign("A2", "A")
  expect board.is_approved("A")
  board.assign("A2", "B")
  expect (serials_of(board, "A"), serials_of(board, "B")) == ("A1 A3", "A2 B1")
  expect not board.is_approved("A")
}

test "only a blade of an approved set is installed, and not while it's held" {
  var board = empty_yard()
  add_set(edit board, "A", [100, 100, 100])
  add_set(edit board, "B", [100, 100])
  board.set_delay("A1", day(3))
  expect board.move_to("A1", :installed) fails :held("A1")
  expect board.move_to("B1", :installed) fails :not_approved("B")
  board.set_delay("A1", none)
  board.move_to("A1", :installed)
}

test "an installed blade stays where it is" {
  var board = empty_yard()
  add_set(edit board, "A", [100, 100, 100])
  add_set(edit board, "B", [100])
  board.move_to("A1", :installed)
  expect board.assign("A1", "B") fails :installed("A1")
  expect board.unassign("A1") fails :installed("A1")
  expect board.move_to("A1", :tower) fails :installed("A1")
  expect board.set_damaged("A1", true) fails :installed("A1")
}

test "a spare isn't sent out, but one at a site can be brought back" {
  var board = empty_yard()
  add_spare(edit board, "S", 100)
  expect board.move_to("S", :road) fails :needs_set("S")

  add_set(edit board, "A", [100], stage: :tower)
  board.unassign("A1")
  board.move_to("A1", :road)
  expect board.blades.get("A1")?.sent_to == "Far"
  board.move_to("A1", :yard)
  expect board.blades.get("A1")?.sent_to is none
}

test "a saved board reads back, unless it breaks a rule" {
  var board = empty_yard()
  add_set(edit board, "A", [100, 105, 110])
  add_set(edit board, "B", [200])
  saved = json.encode(board)
  expect json.try_decode<Board>(saved) == board
  expect json.try_decode<Board>(saved.replace(`"mass":110`, `"mass":111`)) is none
  expect json.try_decode<Board>(saved.replace(`["B1"]`, `["B1","A1"]`)) is none
}

test "a saved board isn't read if an installed blade is a spare, held, or at another site" {
  var board = empty_yard()
  add_set(edit board, "A", [100, 100, 100])
  board.move_to("A1", :installed)

  // A rotor that's partly built may lose its approval, and is still a fair board.
  board.unassign("A3")
  saved = json.encode(board)
  expect json.try_decode<Board>(saved) == board

  (was, now) = each(
    (`["A1","A2"]`, `["A2"]`),
    (`"stage":"installed"`, `"stage":"installed","hold":"damaged"`),
    (`"sent_to":"Far"`, `"sent_to":"Near"`),
  )
  expect saved.contains(was)
  expect json.try_decode<Board>(saved.replace(was, now)) is none
}

test "a new measurement or tolerance withdraws just the approvals that it breaks" {
  var board = empty_yard()
  add_set(edit board, "A", [100, 105, 110])
  add_set(edit board, "B", [100, 105, 108])
  add_set(edit board, "C", [100, 105, 109])
  board.remeasure("A2", weighing(101))
  expect board.is_approved("A")
  board.remeasure("A2", weighing(99))
  expect ["A", "B", "C"].map(name => board.is_approved(name)) == [false, true, true]
  board.set_tolerance("K", Tolerance { mass: 8, moment: 0 })
  expect ["A", "B", "C"].map(name => board.is_approved(name)) == [false, true, false]

  // Only the coordinator gives an approval back.
  board.set_tolerance("K", Tolerance { mass: 50, moment: 0 })
  expect not board.is_approved("C")
}

test "blades that are measured together are judged together" {
  var board = empty_yard()
  add_set(edit board, "A", [100, 105, 110])
  add_set(edit board, "B", [100, 105, 110])
  board.remeasure_all(Map.of(["A1", "A2", "A3", "B1"], serial => (Name(serial), weighing(200))))
  expect board.blades.values().map(blade => blade.balance.mass) == [200, 200, 200, 200, 105, 110]
  expect board.is_approved("A") and not board.is_approved("B")
}

test "no blade is measured again if one of them is installed or unknown" {
  var board = empty_yard()
  add_set(edit board, "A", [100, 100, 100])
  board.move_to("A3", :installed)
  before = copy board
  (last, refusal) = each(("A3", Refusal.installed("A3")), ("X", Refusal.unknown("X")))
  balances = Map.of(["A1", last], serial => (Name(serial), weighing(101)))
  expect board.remeasure_all(balances) fails refusal
  expect board == before
}

test "removing a blade shortens its set, and removing a turbine makes spares" {
  var board = empty_yard()
  add_set(edit board, "A", [100, 100, 100], stage: :road)
  board.remove_blade("A2")
  expect serials_of(board, "A") == "A1 A3" and not board.is_approved("A")
  board.remove_turbine("A")
  expect board.blades.keys() == ["A1", "A3"] and board.set_of("A1") is none
  expect board.remove_site("Far") fails :in_use("Far")
  expect board.remove_model("K") fails :in_use("K")
  board.remove_site("Near")
  board.remove_model("O")
  expect (board.sites.keys(), board.models.keys()) == (["Far"], ["K"])
}

test "an installed blade can't be freed by changing or removing its turbine" {
  var board = empty_yard()
  add_set(edit board, "A", [100, 100, 100])
  board.move_to("A1", :installed)
  expect board.remove_blade("A1") fails :installed("A1")
  expect board.remeasure("A1", weighing(101)) fails :installed("A1")
  expect board.remove_turbine("A") fails :being_built("A")
  expect board.reschedule("A", "Near", day(9)) fails :being_built("A")
  board.reschedule("A", "Far", day(9))
  expect board.turbines.get("A")?.install_on == day(9)
}

test "a blade that's on its way back stops counting from that site once it arrives anywhere" {
  var board = empty_yard()
  add_set(edit board, "A", [100], stage: :tower)
  add_set(edit board, "B", [100, 100], site: "Near")
  board.assign("A1", "B")
  board.approve("B")
  board.move_to("A1", :road)
  expect board.blades.get("A1")?.sent_to == "Far"

  stage = each(Stage.port, :yard, :tower, :installed)
  board.move_to("A1", stage)
  expect board.blades.get("A1")?.sent_to == if stage is :port | :yard { none } else { "Near" }
}
