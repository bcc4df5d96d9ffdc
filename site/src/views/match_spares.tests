import test_tabs { BrowserTab, css, open_tab }
import ../reading {
  import_file, in_lane, is_approved, lane, notice, open_board, outlook, saved_board,
}
import ../rules/blades { Name }
import ../rules/board { Board }
import ../rules/every_match { short_board }
import ../rules/fixtures { blade_header, day, new_farm, one_site, turbine_header, weighing }

with test_tabs

// A is due March 5, B March 20 and C March 25. Every blade is in the yard.
fn three_sets(a: [Int], b: [Int], c: [Int], spares: [Int]) -> Board {
  var board = one_site(10, 0)
  for (name, due) in [("A", 4), ("B", 19), ("C", 24)] {
    board.add_turbine(name, "M", "Hill", day(due))
  }

  for (prefix, masses) in [("A", a), ("B", b), ("C", c), ("S", spares)] {
    for index, mass in masses {
      serial: Name = "{prefix}{index + 1}"
      board.add_blade(serial, "M", weighing(mass))
      board.move_to(serial, :yard)
      if prefix != "S" { board.assign(serial, prefix) }
    }
  }

  board
}

fn open_match(board: Board) -> BrowserTab {
  tab = open_board(board)
  tab.click("Match spares")
  tab
}

fn summary(tab: BrowserTab) -> List<Text> { tab.texts(css("dialog .summary p")) }

fn in_row(tab: BrowserTab, name: Str, selector: Str) -> List<Text> {
  tab.texts(css("tr:has([data-set='{name}']) {selector}"))
}

// For each set, the blades that it takes or else why it stays short.
fn shown(tab: BrowserTab) -> List<Text> {
  tab.texts(css(".choice strong")).map(name => {
    serials = in_row(tab, name, ".serial")
    said = if serials.is_empty() { in_row(tab, name, ".forecast small") } else { serials }
    "{name}: {said.join(" ")}"
  })
}

// S1 suits both A and B, but is the only spare that suits B.
fn contested_spare() -> Board {
  three_sets([100, 104], [112, 116], [], [108, 96, 130, 135, 140, 146])
}

test "no set takes a blade that another needs, and applying the match approves them all" {
  tab = open_match(contested_spare())
  expect shown(tab) == ["A: S2", "B: S1", "C: S3 S4 S5"]
  expect in_row(tab, "A", ".gauge") == ["8 of 10 kg", "0 of 0 kg·m"]
  expect in_row(tab, "C", ".gauge") == ["10 of 10 kg", "0 of 0 kg·m"]
  expect summary(tab) == ["Fills 3 of 3 short sets. 3 are on time.", "1 spare remains."]
  expect saved_board(tab) == contested_spare()

  tab.click("Apply and approve")
  expect notice(tab).contains("Filled and approved 3 sets.")
  tab.reload()
  expect ["A", "B", "C"].all(name => is_approved(tab, name))
  expect lane(tab, "Spares") == "yard: S6" and not tab.is_visible("Match spares")
}

test "one Undo takes back the whole match" {
  tab = open_match(contested_spare())
  tab.click("Apply and approve")
  tab.click("Undo")
  expect saved_board(tab) == contested_spare() and tab.is_disabled("Undo")
}

// Every set is empty. Of seven spares that match, three are delayed to March 12 and one is damaged.
fn delayed_spares() -> Board {
  var board = three_sets([], [], [], [100, 101, 102, 103, 104, 105, 106])
  for serial in ["S1", "S2", "S4"] { board.set_delay(serial, day(11)) }
  board.set_damaged("S7", true)
  board
}

test "delayed spares go to a turbine that can wait, and any turbine can be left out" {
  tab = open_match(delayed_spares())
  first: List<Text> = ["A: S3 S5 S6", "B: S1 S2 S4", "C: No matching spares left"]
  expect shown(tab) == first
  expect tab.texts(css(".forecast"))[..2]
    == ["On time Ready with 3 days to spare", "On time Ready with 7 days to spare"]
  expect in_row(tab, "B", "li") == ["S1", "S2", "S4"].map(serial => "{serial} Delayed to Mar 12")
  expect summary(tab)[1] == "1 spare remains, of which 1 is damaged."

  tab.click("Include A")
  expect shown(tab)[0] == "A: Left out by you" and not tab.is_checked("Include A")
  expect tab.texts(css(".forecast .badge")) == ["Stays short", "On time", "On time"]
  expect summary(tab)[0] == "Fills 2 of 3 short sets. 2 are on time."
  tab.click("Include A")
  expect shown(tab) == first

  // Closing forgets the choice.
  tab.click("Include A")
  tab.click("Close")
  tab.click("Match spares")
  expect shown(tab) == first
}

test "the first turbine is filled even if it will be late" {
  var board = delayed_spares()
  for serial in ["S2", "S4", "S6", "S7"] { board.remove_blade(serial) }
  tab = open_match(board)
  expect shown(tab)[0] == "A: S1 S3 S5" and in_row(tab, "A", ".badge") == ["8 days late"]
  expect summary(tab) == ["Fills 1 of 3 short sets. 0 are on time.", "0 spares remain."]
}

test "a partly built rotor comes before two other sets" {
  in_yard = three_sets([90, 92], [118, 120], [105], [100, 110])
  var built = copy in_yard
  for serial in ["S1", "S2"] { built.assign(serial, "C") }
  built.approve("C")
  built.move_to("C1", :installed)
  for serial in ["S1", "S2"] { built.unassign(serial) }

  if each(true, false) {
    tab = open_match(built)
    expect shown(tab) == ["A: No matching spares left", "B: No matching spares left", "C: S1 S2"]
    tab.click("Include C")
    expect shown(tab) == ["A: S1", "B: S2", "C: Left out by you"]
    tab.click("Apply and approve")
    expect ["A", "B", "C"].map(name => is_approved(tab, name)) == [true, true, false]
  } else {
    expect shown(open_match(in_yard)) == ["A: S1", "B: S2", "C: No matching spares left"]
  }
}

test "when nothing is filled, each set says why and there's nothing to apply" {
  var board = three_sets([100, 100], [95, 106], [100], [100])
  board.set_damaged("A2", true)
  tab = open_match(board)
  expect shown(tab)
    == ["A: It has a damaged blade", "B: Its blades disagree", "C: No matching spares left"]
  expect summary(tab) == ["Fills 0 of 3 short sets.", "1 spare remains."]
  expect not tab.is_visible("Apply and approve")
}

test "a spare that was sent to another site is marked as a recall" {
  var board = three_sets([100, 100], [], [], [100])
  board.add_site("Fen", board.sites.get("Hill") else panic("Hill is on the board"))
  board.add_turbine("D", "M", "Fen", day(30))
  board.assign("S1", "D")
  board.move_to("S1", :tower)
  board.remove_turbine("D")
  tab = open_match(board)
  expect in_row(tab, "A", "li") == ["S1 Recall from Fen"]
  expect in_row(tab, "A", ".forecast small") == ["Ready with 2 days to spare"]
}

// Imports two turbines and two blades to the sample, and opens the match.
fn match_on_sample() -> BrowserTab {
  tab = open_tab("/")
  expect not tab.is_visible("Match spares")
  rows = "SF-04,Osprey 68,Saltcote Fen,2027-04-02\nHR-04,Kestrel 81,Harrow Ridge,2027-03-30"
  import_file(tab, "turbines.csv", "{turbine_header}\n{rows}")
  tab.click("Blades")
  blades = "P-211,Osprey 68,14920,298300\nP-212,Osprey 68,14945,298900"
  import_file(tab, "blades.csv", "{blade_header}\n{blades}")
  tab.click("Board")
  tab.click("Match spares")
  tab
}

test "on the sample, a match moves no truck, and leaves the other sets as they were" {
  tab = match_on_sample()
  expect summary(tab) == ["Fills 1 of 2 short sets. 1 is on time.", "2 spares remain."]
  expect shown(tab) == ["HR-04: No matching spares left", "SF-04: P-210 P-211 P-212"]
  expect in_row(tab, "SF-04", ".forecast small") == ["Ready with 29 days to spare"]
  expect in_row(tab, "SF-04", ".gauge") == ["25 of 50 kg", "600 of 900 kg·m"]
  tab.click("Apply and approve")
  expect lane(tab, "SF-04") == "port: P-211 P-212; yard: P-210" and is_approved(tab, "SF-04")
  expect outlook(tab, "HR-04") == "3 blades short"
  expect tab.texts(in_lane("GM-03", ".damaged .serial")) == ["K-109"]
  expect not is_approved(tab, "SF-03")
}

test "a match that another tab has overtaken can't be applied, until it's worked out again" {
  tab = match_on_sample()
  other = open_tab("/")
  other.click("Open P-212")
  other.click("Remove blade")
  expect tab.has_text(css("dialog [role=alert]"), "The board has changed")
  expect tab.is_disabled("Apply and approve")
  tab.click("Work it out again")
  expect summary(tab)[0] == "Fills 0 of 2 short sets." and not tab.is_visible("Apply and approve")
}

test "a whole farm is filled, and every set is shown" {
  set_time_limit(120s)
  (count, first_delayed): (Int, Int?) = each((30, none), (30, some(20)), (100, none))
  tab = open_match(new_farm(count, first_delayed: first_delayed))
  expect summary(tab)
    == ["Fills {count} of {count} short sets. {count} are on time.", "0 spares remain."]
  expect tab.count(css(".choice")) == count and tab.count(css(".new-blades li")) == 3 * count
  expect tab.count(css(".new-blades .warning")) == if first_delayed is none { 0 } else { 30 }
  if first_delayed is some(first) {
    expect every k in first..count { in_row(tab, "T{k}", ".new-blades .warning").size == 3 }
  }
}

test "a match that the search settled for says so, and its short sets can be picked out" {
  set_time_limit(120s)
  var board = new_farm(9)
  board.remeasure("B4", weighing(30_000))
  tab = open_match(board)
  expect summary(tab) == [
    "Fills 8 of 9 short sets. 8 are on time.",
    "3 spares remain.",
    "There were too many spares to try every match, so a better one may exist.",
  ]
  tab.type("Find a turbine or blade", "stays short")
  expect shown(tab) == ["T8: No matching spares left"]
}

test "what's saved is just what was shown, on drawn boards" {
  set_time_limit(120s)
  seed = each(0..40)
  var before = short_board(seed, 4 + seed % 12)
  before.add_turbine("Last", "K", "Far", day(9))
  tab = open_match(before)
  if seed % 3 == 0 { tab.click("Include Last") }
  names = before.turbines.keys()
  (serials, badges) = (
    names.map(name => in_row(tab, name, ".serial")),
    names.map(name => in_row(tab, name, ".badge")),
  )
  if tab.is_visible("Apply and approve") { tab.click("Apply and approve") }

  after = saved_board(tab)
  expect after.blades == before.blades
  for at, was in before.turbines.values() {
    now = after.turbines.get(was.name) else panic("a match removes no turbine")
    expect now.serials.join(" ") == (was.serials.map(it => Text(it)) + serials[at]).join(" ")
    expect now.is_approved == (was.is_approved or not serials[at].is_empty())
    if not serials[at].is_empty() { expect badges[at] == [outlook(tab, was.name)] }
  }
}

test "a match of a hundred sets fits a phone, with its count and its button always in sight" {
  set_time_limit(120s)
  tab = open_match(new_farm(100, first_delayed: 20))
  tab.resize(360, 740)
  expect not tab.overflows_horizontally(css("dialog"))
  tab.scroll_by(css("dialog h2"), 0.0, 5000.0)
  for target in [css("dialog .heading p"), "Apply and approve"] {
    box = tab.bounding_box(target)
    expect box.y >= 0.0 and box.y + box.height <= 740.0
  }
}
