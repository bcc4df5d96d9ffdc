import test_tabs { BrowserTab, css, open_tab }
import ../reading {
  in_lane, is_approved, lane, move_date, notice, open_board, outlook, saved_board,
}
import ../rules/blades { Name }
import ../rules/board { Board }
import ../rules/fixtures {
  Offset, YardSet, add_set, add_spare, board_needing_two, board_with_a_delay, day, days_overdue,
  empty_yard, target_of, troubled_board,
}
import ../rules/forecast
import ../rules/proposal { Proposal }
import ../rules/search { find_regroupings }

with test_tabs

test "the best chain stays in the yard, and applying it rescues the date" {
  tab = open_tab("/")
  tab.click("Review GM-03")
  expect tab.texts(css(".option small"))
    == ["Least disruptive · takes K-113", "Option 2 · takes K-110", "Option 3 · takes K-113"]
  expect tab.texts(css(".option strong"))
    == ["3 swaps, no extra hauling", "2 swaps, 118 km of extra hauling", "1 swap, no extra hauling"]
  expect tab.texts(css(".move strong")) == ["K-109", "K-113", "K-116", "K-119"]
  expect tab.texts(css(".move span"))
    == ["GM-03 → Spares", "HR-02 → GM-03", "HR-03 → HR-02", "Spares → HR-03"]
  expect tab.texts(css(".dates .when")) == ["GM-03 Mar 6", "HR-02 Mar 16", "HR-03 Mar 23"]
  expect tab.texts(css(".dates .badge")) == ["Rescued", "On time", "On time"]
  expect tab.texts(css(".dates small"))
    == [3, 12, 17].map(days => "Ready with {days} days to spare")

  tab.click("Apply and approve")
  expect notice(tab).contains("Regrouped. GM-03 keeps Mar 6.")
  expect lane(tab, "GM-03") == "yard: K-113; road: K-108; tower: K-107"
  expect lane(tab, "Spares") == "port: K-120; yard: K-109 P-210"
  expect ["GM-03", "HR-02", "HR-03"].all(
    name => is_approved(tab, name) and outlook(tab, name) == "On time"
  )
  expect not tab.is_visible("Review GM-03")

  tab.click("Undo")
  expect outlook(tab, "GM-03") == "Damaged blade"
}

test "a chain that turns a truck round shows its extra hauling" {
  tab = open_tab("/")
  tab.click("Review GM-03")
  tab.click(css(".option", showing: "118 km"))

  // K-110 is halfway along the 118 km to Harrow Ridge, and has to come back.
  expect tab.texts(css(".chain .km")) == ["+0 km", "+118 km", "+0 km"]
  expect tab.texts(css(".chain small")) == [
    "Damaged. Still in the yard.",
    "On the road to Harrow Ridge, so it goes back by the yard to Gull Moor.",
    "Still at the port.",
  ]
  expect tab.texts(css(".total strong")) == ["118 km"]
  tab.click("Apply and approve")
  expect tab.texts(in_lane("GM-03", ".flag")) == ["Recall from Harrow Ridge"]
}

test "an option that leaves a set incomplete says so, and waits for a tick" {
  tab = open_tab("/")
  tab.click("Review GM-03")
  borrowing = css(".option", showing: "Rescues GM-03, but leaves HR-02 incomplete")
  consent = "I accept that this leaves HR-02 incomplete."
  tab.click(borrowing)
  expect tab.texts(css(".dates .badge")) == ["Rescued", "1 blade short"]
  expect tab.is_disabled("Apply and approve")

  // The tick doesn't outlast a look at another option.
  tab.click(consent)
  tab.click(css(".option", showing: "Least disruptive"))
  tab.click(borrowing)
  expect tab.is_disabled("Apply and approve")

  tab.click(consent)
  tab.click("Apply and approve")
  expect outlook(tab, "HR-02") == "1 blade short" and not is_approved(tab, "HR-02")
  expect tab.is_visible("HR-02 is due Mar 16. It needs 1 more blade.")
}

// Opens the options for the turbine A.
fn review(board: Board) -> BrowserTab {
  tab = open_board(board)
  tab.click(in_lane("A", "button.outlook"))
  tab
}

// B and C each have one blade that suits A's installed one, and nothing could take its place.
fn with_two_lenders(damaged: [Text]) -> Board {
  var board = empty_yard()
  add_set(edit board, "A", [100, 100, 100])
  board.move_to("A3", :installed)
  add_set(edit board, "B", [105, 115, 115], due: 25)
  add_set(edit board, "C", [95, 85, 85], due: 30)
  for serial in damaged { board.set_damaged(serial, true) }
  board
}

test "an option that leaves two sets incomplete names both, wherever it's described" {
  tab = review(with_two_lenders(["A1", "A2"]))
  expect tab.texts(css(".risk p"))
    == ["Best option: 2 swaps and no extra hauling. Rescues A, but leaves B and C incomplete."]
  expect tab.texts(css(".option span")) == ["Rescues A, but leaves B and C incomplete"]
  expect tab.texts(css(".consent")) == ["I accept that this leaves B and C incomplete."]
}

test "a tick for one set doesn't count for another, if the option changes under it" {
  tab = review(with_two_lenders(["A1"]))
  tab.click("I accept that this leaves C incomplete.")
  expect not tab.is_disabled("Apply and approve")
  move_date(open_tab("/"), "B", "2027-05-01")
  expect not tab.is_checked("I accept that this leaves B incomplete.")
  expect tab.is_disabled("Apply and approve")
}

test "a search that gives up doesn't say that no chain helps" {
  set_time_limit(120s)
  var board = empty_yard()
  add_set(edit board, "A", [100, 100, 100])
  board.set_damaged("A3", true)

  // These can pass blades round for ever, but are partly built, so no chain can end at one.
  for number in 0..80 {
    add_set(edit board, "T{number}-", [100, 100, 100], due: 30)
    board.move_to("T{number}-1", :installed)
  }

  // X1, Y1 and Z1 could each move along one set, which would rescue A and leave Z short.
  for (name, lightest) in [("X", 110), ("Y", 126), ("Z", 142)] {
    add_set(edit board, name, [lightest, lightest + 8, lightest + 8])
  }

  // None of the three can be traded whole.
  for serial in ["X2", "Y2"] { board.move_to(serial, :installed) }
  board.set_damaged("Z2", true)
  expect review(board).has_text(
    css("dialog .alert"),
    "No chain of up to 2 swaps helps. There were too many longer ones to try them all.",
  )
}

test "what's saved is what the chosen option showed, and it named each set that it broke" {
  set_time_limit(5m)
  seed = each(0..40)
  before = troubled_board(seed)
  if forecast.outlook(before, target_of(before), day(0)).keeps_date() { return }
  tab = review(before)
  count = tab.count(css(".option"))
  if count == 0 { return }
  tab.click(css(".option:nth-child({seed % count + 1})"))
  serials = tab.texts(css(".move strong"))
  shown = tab.texts(css(".move span"))
  consent = tab.texts(css(".consent")).join("")
  if not consent.is_empty() { tab.click(consent) }
  tab.click("Apply and approve")

  after = saved_board(tab)
  for serial in before.blades.keys() {
    (from, to) = (before.set_of(serial) else "Spares", after.set_of(serial) else "Spares")
    expect serials.find(serial).map(at => shown[at])
      == if from == to { none } else { "{from} → {to}" }
  }

  for name in before.turbines.keys() {
    if before.is_complete(name) {
      expect consent.contains(" {name}") == not after.is_complete(name)
    }
  }
}

test "a delayed blade is traded to a later turbine" {
  tab = open_tab("/")
  tab.click("6 days late: regroup SF-01")
  tab.click("Not now")
  expect tab.is_disabled("Undo")
  tab.click("Review SF-01")
  tab.click("Apply and approve")
  expect lane(tab, "SF-02") == "port: P-206 P-203; yard: P-205"
  expect (outlook(tab, "SF-01"), outlook(tab, "SF-02")) == ("On time", "On time")
}

test "a set whose blades are all delayed is traded for a later turbine's" {
  tab = open_tab("/")
  for serial in ["P-201", "P-202"] {
    tab.click("Open {serial}")
    tab.type("Can travel from", "2027-03-12")
    tab.click("Hold for delay")
    tab.click("Not now")
  }

  tab.click("Review SF-01")
  expect cards(tab)[0] == "takes P-207, P-208 and P-209 6 swaps, no extra hauling Rescues SF-01"
  expect tab.texts(css(".move strong")) == ["P-207", "P-208", "P-209", "P-201", "P-202", "P-203"]
  expect tab.texts(css(".move span"))
    == List.filled(3, Text("SF-03 → SF-01")) + List.filled(3, Text("SF-01 → SF-03"))
  expect tab.texts(css(".decision small"))
    == ["Searched chains of up to 4 swaps. Every trade of whole sets was tried."]
  expect tab.texts(css(".dates small")) == [5, 12].map(days => "Ready with {days} days to spare")
  tab.click("Apply and approve")
  expect is_approved(tab, "SF-01") and not is_approved(tab, "SF-03")
  expect (outlook(tab, "SF-01"), outlook(tab, "SF-03")) == ("On time", "On time")
}

test "options aren't left on offer once another tab has mended the set" {
  (tab, other) = (open_tab("/"), open_tab("/"))
  tab.click("Review GM-03")
  other.click("Review GM-03")
  other.click("Apply and approve")
  expect tab.is_visible("GM-03 no longer needs regrouping.")
}

test "an option that rescues only another turbine says that this one still misses its date" {
  var board = empty_yard()
  add_set(edit board, "A", [100, 100, 100], due: 2)
  board.set_damaged("A3", true)

  // B1 is what makes B late, and is the only blade that suits A.
  add_set(edit board, "B", [110, 118, 118], due: 4)
  board.move_to("B1", :port)
  add_spare(edit board, "S", 120)
  tab = review(board)
  outcome = "Still misses the date, but rescues B"
  expect tab.texts(css(".risk p"))[0] == "Best option: 2 swaps and no extra hauling. {outcome}."
  expect tab.texts(css(".option span"))[0] == outcome
}

test "a blade that's wanted at another tower of the same site is only hauled across it" {
  set_time_limit(120s)
  tab = open_tab("/")
  tab.click("Open K-106")
  tab.type("Mass, kg", "21370")
  tab.type("Static moment, kg·m", "514000")
  tab.click("Save")
  tab.click("Close")

  // K-106 now suits GM-03, and this spare can take its place.
  tab.click("Open K-119")
  tab.type("Mass, kg", "21330")
  tab.type("Static moment, kg·m", "513000")
  tab.click("Save")
  tab.click("Close")
  move_date(tab, "GM-02", "2027-03-03")
  tab.click("Review GM-03")
  expect tab.texts(css(".chain small"))[1] == "At Gull Moor, where it's still wanted."
  expect tab.texts(css(".chain .km")) == ["+0 km", "+2 km", "+0 km"]
}

// GM-03 then needs two blades, and its dialog opens.
fn hold_second_blade(tab: BrowserTab) {
  tab.click("Open K-108")
  tab.click("Hold for damage")
}

test "an idle spare is used before a second blade is taken from a set" {
  tab = open_tab("/")
  hold_second_blade(tab)
  expect tab.texts(css(".move strong")) == ["K-108", "K-109", "K-110", "K-113", "K-120"]
  expect tab.texts(css(".move span"))
    == ["GM-03 → Spares", "GM-03 → Spares", "HR-01 → GM-03", "HR-02 → GM-03", "Spares → HR-01"]
  expect tab.texts(css(".option strong"))[0] == "3 swaps, 182 km of extra hauling"
  expect tab.texts(css(".dates .badge")) == ["Rescued", "On time", "1 blade short"]
  expect tab.is_disabled("Apply and approve")
  tab.click("I accept that this leaves HR-02 incomplete.")
  tab.click("Apply and approve")
  expect outlook(tab, "HR-02") == "1 blade short"
}

// What each card says after its heading, such as "Option 2".
fn cards(tab: BrowserTab) -> List<Text> {
  tab.texts(css(".option")).map(card => card.cut_text(" · ").1 else panic("a card has a heading"))
}

test "cards that would read alike name the blade that only they move" {
  tab = open_tab("/")
  hold_second_blade(tab)
  alike = "takes K-110 and K-113 3 swaps, 182 km of extra hauling Rescues GM-03, but leaves HR-02 incomplete"
  expect cards(tab) == ["K-120", "K-114", "K-115"].map(serial => "{alike} Moves {serial} to HR-01")

  // Cards that already differ say no more.
  tab.click("Not now")
  tab.click("Undo")
  tab.click("Review GM-03")
  expect cards(tab).size == 3 and not cards(tab).any(card => card.contains("Moves"))
}

test "no two cards read alike" (sets: [YardSet; 3], spare: Offset) {
  set_time_limit(5m)
  tab = review(board_needing_two(sets, spare))
  expect Set.of(cards(tab)).size == tab.count(css(".option"))
}

test "the notice of a hold doesn't cover the dialog's buttons" {
  set_time_limit(120s)
  tab = open_tab("/")
  tab.resize(each(1280, 390), 800)
  hold_second_blade(tab)
  expect notice(tab).contains("K-108 is on hold.")
  for button in ["Not now", "Apply and approve"] {
    expect not tab.bounding_box(css(".toast")).overlaps(tab.bounding_box(button))
  }
}

test "a pile of notices covers none of the dialog's controls, in any window" {
  set_time_limit(5m)
  tab = open_tab("/")
  (width, height) = each((1280, 800), (1920, 1080), (768, 1024), (390, 800), (360, 640), (800, 390))
  tab.resize(width, height)

  // K-108 gives the longest dialog, and K-105 the one that has no options.
  tab.click("Open {each("K-108", "K-105")}")
  for mass in ["21400", "21390"] {
    tab.type("Mass, kg", mass)
    tab.press("enter")
  }

  tab.click("Hold for damage")
  expect tab.count(css(".toast")) == 3
  notices = tab.bounding_box(css(".toasts"))
  expect notices.y >= 0.0 and notices.height >= tab.bounding_boxes(css(".toast"))[0].height
  for control in tab.bounding_boxes(css(".option, .consent, .regroup footer button")) {
    expect not notices.overlaps(control)
  }
}

// One swap would rescue SF-02, but SF-01's first option gives it the delayed P-203.
fn with_sf_02_damaged(delayed_to: Str) -> BrowserTab {
  tab = open_tab("/")
  tab.click("Add blade")
  tab.type("Serial", "P-211")
  tab.type("Model", "Osprey 68")
  tab.type("Mass, kg", "14890")
  tab.type("Static moment, kg·m", "297700")
  for label in ["Add", "Done", "Open P-206", "Hold for damage", "Not now", "Open P-203"] {
    tab.click(label)
  }

  tab.type("Can travel from", delayed_to)
  for label in ["Hold for delay", "Not now"] { tab.click(label) }
  tab
}

test "an option says when it delays a set that has a damaged blade, and by how much" {
  set_time_limit(120s)
  (delayed_to, outcome, badges) = each(
    ("2027-06-01", "Rescues SF-01, but delays SF-02", "Damaged blade, 76 days late"),
    ("2027-03-18", "Rescues SF-01, but delays SF-02", "Damaged blade, 1 day late"),
    ("2027-03-17", "Rescues SF-01", "Damaged blade"),
  )

  tab = with_sf_02_damaged(delayed_to)
  expect tab.texts(css(".risk p"))[1] == "Best option: 2 swaps and no extra hauling. {outcome}."
  tab.click("Review SF-01")
  expect cards(tab)[0] == "takes P-204 2 swaps, no extra hauling {outcome}"
  expect tab.texts(css(".move strong")) == ["P-204", "P-203"]
  expect tab.texts(css(".move span")) == ["SF-02 → SF-01", "SF-01 → SF-02"]
  expect tab.texts(css(".dates .when")) == ["SF-01 Mar 9", "SF-02 Mar 20"]
  expect tab.texts(css(".dates li:nth-child(2) .badge")).join(", ") == badges
}

// Delays P-203, and opens the options for SF-01.
fn review_p_203(tab: BrowserTab, delayed_to: Str) {
  tab.click("Open P-203")
  tab.type("Can travel from", delayed_to)
  tab.click("Hold for delay")
}

// The note and the badges in the second row under Installation dates.
fn second_date(tab: BrowserTab) -> List<Text> {
  tab.texts(css(".dates li:nth-child(2) :is(strong, small, .badge)"))
}

test "a delay to a set that's already short is named, but doesn't count against the option" {
  tab = open_tab("/")
  for label in ["Open P-205", "Remove blade"] { tab.click(label) }
  review_p_203(tab, "2027-03-20")
  expect cards(tab)[..2] == [
    "takes P-204 2 swaps, no extra hauling Rescues SF-01, but delays SF-02",
    "takes P-207, P-208 and P-209 6 swaps, no extra hauling Rescues SF-01",
  ]
  expect tab.texts(css(".move strong")) == ["P-204", "P-203"]
  expect tab.texts(css(".move span")) == ["SF-02 → SF-01", "SF-01 → SF-02"]
  expect second_date(tab) == ["SF-02", "Was: 1 blade short", "1 blade short", "3 days late"]
}

test "a set that's ready on the day isn't delayed, so the option with the fewest swaps is first" {
  tab = open_tab("/")
  review_p_203(tab, "2027-03-17")
  expect cards(tab) == [
    "takes P-204 2 swaps, no extra hauling Rescues SF-01",
    "takes P-205 and P-206 4 swaps, no extra hauling Rescues SF-01",
    "takes P-207, P-208 and P-209 6 swaps, no extra hauling Rescues SF-01",
  ]
  expect second_date(tab) == ["SF-02", "Ready on the day", "On time"]
}

fn delayed_by(option: Proposal) -> List<Name> {
  option.after.turbines.keys().filter(name => {
    name != "A" and days_overdue(option.after, name) > days_overdue(option.before, name)
  })
}

test "each card names just the other sets that it delays, and their rows give the days" {
  set_time_limit(5m)
  board = board_with_a_delay(each(0..60))
  if forecast.outlook(board, target_of(board), day(0)).keeps_date() { return }
  options = find_regroupings(board, target_of(board), day(0)).options
  if options.is_empty() { return }
  tab = review(board)
  for index, option in options {
    card = ".option:nth-child({index + 1})"
    outcome = tab.texts(css("{card} span"))[0]
    if index == 0 and tab.is_visible("Review A") {
      expect tab.texts(css(".risk:has([aria-label='Review A']) p"))[0].ends_with("{outcome}.")
    }

    named = (outcome.cut_text("delays ").1 else "").cut_text(", but").0
    expect board.turbines.keys().filter(name => named.contains(name)) == delayed_by(option)
    tab.click(css(card))
    for name in delayed_by(option) {
      row = tab.texts(css(".dates .when strong")).find(name) else panic("{name} has no row")
      expect tab.texts(css(".dates li:nth-child({row + 1}) .badge")).last()
        == "{days_overdue(option.after, name).with_noun("day", "days")} late"
    }
  }
}
