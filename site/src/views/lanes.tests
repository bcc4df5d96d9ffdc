// What the lanes show, and moving blades about them by dragging and by the keys.
import random
import test_tabs { BoundingBox, BrowserTab, css, open_tab, wait }
import ../reading { card, cell, in_lane, is_approved, lane, move_date, notice, outlook }

with test_tabs

test "each blade is in its turbine's lane, under its stage" {
  tab = open_tab("/")
  expect tab.texts(css(".lane time"))[..4] == ["Feb 26", "Mar 2", "Mar 6", "Mar 9"]
  expect lane(tab, "GM-02") == "tower: K-105 K-106; installed: K-104"
  expect lane(tab, "GM-03") == "yard: K-109; road: K-108; tower: K-107"
  expect lane(tab, "Spares") == "port: K-120; yard: K-119 P-210"
  expect tab.texts(css(".stage-heading .count")) == ["8", "12", "3", "3", "4"]
}

test "a lane shows its outlook, its holds and how much of the tolerance it uses" {
  tab = open_tab("/")

  // P-203 leaves the port on day 11, and takes three days to reach a tower that's due on day 8.
  expect ["GM-01", "GM-02", "GM-03", "SF-01"].map(name => outlook(tab, name))
    == ["Installed", "On time", "Damaged blade", "6 days late"]
  expect tab.texts(css(".blade .flag")) == ["Damaged", "Delayed to Mar 12"]
  expect tab.texts(in_lane("GM-03", ".gauge")) == ["25 of 60 kg", "800 of 1,200 kg·m"]
  expect tab.attribute(in_lane("GM-03", ".gauge:first-child .track span"), "style")?.contains("41%")
    == true
  expect is_approved(tab, "GM-03") and not is_approved(tab, "SF-03")
}

test "a balanced set is approved from its lane" {
  tab = open_tab("/")
  tab.click("Approve SF-03")
  expect is_approved(tab, "SF-03")
}

// The window is tall enough that no drag has to scroll.
fn open_tall() -> BrowserTab {
  tab = open_tab("/")
  tab.resize(1400, 2000)
  tab
}

test "a blade is dragged along its lane, and stays there after a reload" {
  set_time_limit(120s)
  tab = open_tall()
  tab.drag(card("K-112"), cell("HR-01", :tower))
  expect lane(tab, "HR-01") == "road: K-110 K-111; tower: K-112"
  tab.reload()
  expect lane(tab, "HR-01") == "road: K-110 K-111; tower: K-112"
}

test "a blade is moved by the keys" {
  set_time_limit(120s)
  tab = open_tall()
  tab.press_in(css("li:has([data-blade=K-112]) > button"), "space")
  tab.press("right")
  tab.press("space")
  expect lane(tab, "HR-01") == "road: K-110 K-111 K-112"
}

test "a drag that's given up with Escape changes nothing" {
  set_time_limit(120s)
  tab = open_tall()
  tab.hover(card("K-112"))
  tab.pointer_down()
  tab.hover(cell("HR-01", :tower))
  if each(false, true) { tab.hover(in_lane("HR-01", "h3")) }
  tab.press("escape")
  tab.hover(cell("HR-01", :tower))
  tab.pointer_up()
  expect lane(tab, "HR-01") == "yard: K-112; road: K-110 K-111"
  expect tab.is_disabled("Undo")
}

fn is_untouched(tab: BrowserTab) -> Bool {
  tab.is_disabled("Undo") and tab.count(css(".toast, dialog")) == 0
}

test "a blade that's let go over a lane's name stays where it was" {
  set_time_limit(120s)
  tab = open_tall()
  for (serial, name) in [("K-107", "GM-03"), ("K-107", "HR-02"), ("K-119", "Spares")] {
    tab.drag(card(serial), in_lane(name, "h3"))
    expect lane(tab, "GM-03") == "yard: K-109; road: K-108; tower: K-107"
    expect lane(tab, "Spares") == "port: K-120; yard: K-119 P-210" and is_untouched(tab)
  }

  tab.drag(card("K-112"), cell("HR-01", :road))
  expect lane(tab, "HR-01") == "road: K-110 K-111 K-112"
}

// Drags a blade by way of another cell, and lets go at this point of the window.
fn let_go_at(tab: BrowserTab, serial: Str, x: F64, y: F64, by_finger: Bool) {
  (via, origin) = (cell("HR-01", :tower), tab.bounding_box(css("body")))
  if by_finger {
    tab.finger_down(card(serial), 10.0, 10.0)
    wait(1s)
    tab.finger_move(via, 10.0, 10.0)
    tab.finger_move(css("body"), x - origin.x, y - origin.y)
    tab.finger_up()
  } else {
    tab.hover(card(serial))
    tab.pointer_down()
    tab.hover(via)
    tab.point_at(css("body"), x - origin.x, y - origin.y)
    tab.pointer_up()
  }
}

test "a blade stays put wherever it's let go outside the cells, by a mouse or a finger" {
  set_time_limit(5m)
  (width, by_finger) = each((1400, false), (1400, true), (390, true))
  tab = open_tab("/")
  tab.resize(width, 4800)
  (cell_boxes, blades) = (tab.bounding_boxes(css(".cell")), tab.texts(css(".blade")))
  bottom = tab.bounding_box(css("main")).y + tab.bounding_box(css("main")).height
  var rng = random.new(width), tried = 0
  while tried < 12 {
    (x, y) = (rng.float() * F64(width), rng.float() * bottom)

    // A lane can grow or shrink by a card during the drag.
    near = BoundingBox { x: x - 1.0, y: y - 40.0, width: 2.0, height: 80.0 }
    if cell_boxes.any(box => box.overlaps(near)) { continue }
    let_go_at(tab, ["K-119", "K-112"][tried % 2], x, y, by_finger)
    expect tab.texts(css(".blade")) == blades and is_untouched(tab)
    tried += 1
  }

  // The same gesture does move it, if it ends just inside a cell.
  road = tab.bounding_box(in_lane("HR-01", "[data-stage=road]"))
  let_go_at(tab, "K-112", road.x + 4.0, road.y + road.height / 2.0, by_finger)
  expect lane(tab, "HR-01") == "road: K-110 K-111 K-112"
}

test "a blade stays put if it's let go on a bar that the cells have scrolled under" {
  set_time_limit(120s)
  tab = open_tab("/")
  tab.resize(1400, 600)
  tab.scroll_by(css(".skyline h2"), 0.0, 750.0)
  bar = tab.bounding_box(css(each(".stage-headings", ".shell > header")))
  let_go_at(tab, "K-112", 1000.0, bar.y + bar.height / 2.0, false)
  expect lane(tab, "HR-01") == "yard: K-112; road: K-110 K-111" and is_untouched(tab)
}

test "the keys and taps still move a blade after a drag that ended outside the cells" {
  set_time_limit(120s)
  tab = open_tall()
  handle = css("li:has([data-blade=K-112]) > button")
  tab.drag(card("K-112"), in_lane("HR-01", "h3"))
  tab.press_in(handle, "space")
  tab.press("right")
  tab.press("space")
  expect lane(tab, "HR-01") == "road: K-110 K-111 K-112"
  tab.drag(card("K-112"), in_lane("HR-01", "h3"))
  tab.tap(handle)
  tab.tap(cell("HR-01", :tower))
  expect lane(tab, "HR-01") == "road: K-110 K-111; tower: K-112"
}

test "installing asks first, and then the blade can't be dragged anywhere" {
  set_time_limit(120s)
  tab = open_tall()
  tab.drag(card("K-105"), cell("GM-02", :installed))
  tab.click("Cancel")
  expect lane(tab, "GM-02") == "tower: K-105 K-106; installed: K-104"
  tab.drag(card("K-105"), cell("GM-02", :installed))
  tab.click("Mark as installed")
  for target in [cell("GM-02", :road), cell("Spares", :installed)] {
    tab.drag(card("K-105"), target)
    expect notice(tab).contains("K-105 is installed, so it stays as it is.")
    expect lane(tab, "GM-02") == "tower: K-106; installed: K-104 K-105"
  }
}

test "taking a blade from a complete set says what that does, and can be undone" {
  set_time_limit(120s)
  tab = open_tall()
  tab.drag(card("K-110"), cell("Spares", :road))
  expect tab.has_text(css("dialog"), "That leaves HR-01 incomplete.")
  tab.click("Take it out")
  expect outlook(tab, "HR-01") == "1 blade short" and not is_approved(tab, "HR-01")
  expect tab.texts(in_lane("Spares", ".flag")) == ["Recall from Harrow Ridge"]

  tab.press("ctrl+z")
  expect outlook(tab, "HR-01") == "On time" and is_approved(tab, "HR-01")
  tab.click("Redo")
  tab.drag(card("K-119"), cell("HR-01", :yard))
  expect outlook(tab, "HR-01") == "Out of balance" and not tab.is_visible("Approve HR-01")
  expect tab.texts(in_lane("HR-01", ".gauge.over")) == ["142 of 60 kg", "2,800 of 1,200 kg·m"]
}

test "a drop that breaks a rule is refused with the reason, and none of it is kept" {
  set_time_limit(120s)
  tab = open_tall()
  for (serial, target, reason) in [
    ("K-119", cell("GM-03", :yard), "GM-03 already has three blades."),
    ("P-210", cell("GM-03", :yard), "P-210 isn't the model that GM-03 takes."),
    ("K-109", cell("GM-03", :installed), "K-109 is on hold."),
    ("P-207", cell("SF-03", :installed), "Approve the set for SF-03"),
    ("K-116", cell("Spares", :tower), "Put K-116 in a set"),
  ] {
    tab.drag(card(serial), target)
    expect notice(tab).contains(reason)
  }

  expect lane(tab, "HR-03") == "port: K-117 K-118; yard: K-116" and tab.is_disabled("Undo")
}

test "an answer to a question that another tab has overtaken does nothing" {
  set_time_limit(120s)
  (tab, other) = (open_tall(), open_tall())
  tab.click("Approve SF-03")
  tab.drag(card("K-105"), cell("Spares", :yard))
  other.drag(card("K-105"), cell("GM-02", :installed))
  other.click("Mark as installed")
  tab.click("Take it out")
  expect notice(tab).contains("The board changed in the meantime")
  expect lane(tab, "GM-02") == "tower: K-106; installed: K-104 K-105"
  expect tab.is_disabled("Undo")
}

// A turbine's outlook, and then the marks on its blades.
fn forecast(tab: BrowserTab, name: Str) -> List<Text> {
  [outlook(tab, name)] + tab.texts(in_lane(name, ".flag"))
}

// It's two days back from halfway to Harrow Ridge and two out to Gull Moor, with one day to go.
const coming_back: List<Text> = ["3 days late", "Recall from Harrow Ridge"]

// GM-03 is due tomorrow, and is given K-110, whose truck then leaves Harrow Ridge.
fn recall_by_road() -> BrowserTab {
  tab = open_tall()
  tab.drag(card("K-110"), cell("HR-01", :tower))
  tab.click("Review GM-03")
  tab.click(css(".option", showing: "236 km"))
  tab.click("Apply and approve")
  move_date(tab, "GM-03", "2027-03-02")
  expect forecast(tab, "GM-03") == ["4 days late", "Recall from Harrow Ridge"]
  tab.drag(card("K-110"), cell("GM-03", :road))
  tab
}

test "a recalled blade keeps its mark on the road, until it has been through the yard" {
  set_time_limit(120s)
  tab = recall_by_road()
  expect forecast(tab, "GM-03") == coming_back
  tab.reload()
  expect forecast(tab, "GM-03") == coming_back
  tab.drag(card("K-110"), cell("GM-03", :yard))
  expect forecast(tab, "GM-03") == ["1 day late"]
  tab.drag(card("K-110"), cell("GM-03", :road))
  expect forecast(tab, "GM-03") == ["On time"]
}

test "a recalled blade loses its mark at its own tower" {
  set_time_limit(120s)
  tab = recall_by_road()
  tab.drag(card("K-110"), cell("GM-03", :tower))
  expect forecast(tab, "GM-03") == ["On time"]
}

test "a chain doesn't say that a blade is going to the site that it's coming back from" {
  set_time_limit(120s)
  tab = recall_by_road()
  tab.click("Open K-110")
  tab.click("Hold for damage")
  expect tab.texts(css(".chain small"))[0]
    == "Damaged. On the road back from Harrow Ridge, so it goes back to the yard."
}

test "one move from another site's tower to the road is a recall, however it's made" {
  set_time_limit(120s)
  tab = open_tall()
  tab.drag(card("K-110"), cell("HR-01", :tower))
  tab.drag(card("K-109"), cell("Spares", :yard))
  tab.click("Take it out")
  move_date(tab, "GM-03", "2027-03-02")

  tab.drag(card("K-110"), cell("GM-03", :road))
  tab.click("Take it out")
  expect forecast(tab, "GM-03") == coming_back
  tab.click("Undo")

  // The left key goes back a cell at a time, and SF-01's lane lies between the two.
  tab.press_in(css("li:has([data-blade=K-110]) > button"), "space")
  for _ in 0..11 { tab.press("left") }
  tab.press("space")
  tab.click("Take it out")
  expect forecast(tab, "GM-03") == coming_back
  tab.click("Undo")

  tab.click("Open K-110")
  tab.type("Set", "GM-03 (has 2)")
  tab.type("Stage", "On the road")
  tab.click("Move")
  tab.click("Take it out")
  expect forecast(tab, "GM-03") == coming_back
}

test "a blade that goes from its own tower to the road isn't recalled" {
  set_time_limit(120s)
  tab = open_tall()
  tab.drag(card("K-105"), cell("GM-02", :road))
  expect lane(tab, "GM-02") == "road: K-105; tower: K-106; installed: K-104"
  expect forecast(tab, "GM-02") == ["On time"]
}
