import test_tabs { BrowserTab, css, open_tab }
import ../reading { import_file, move_date, open_board }
import ../rules/blades { Name }
import ../rules/fixtures { add_set, add_spare, empty_yard, turbine_header }

with test_tabs

test "each date at risk is listed with its cause and its best option" {
  tab = open_tab("/")
  expect tab.texts(css(".risk h2")) == [
    "GM-03 is due Mar 6. K-109 is damaged.",
    "SF-01 is due Mar 9. P-203 is delayed, and the set will be 6 days late.",
  ]
  expect tab.texts(css(".risk p")) == [
    "Best option: 3 swaps and no extra hauling. Rescues GM-03.",
    "Best option: 2 swaps and no extra hauling. Rescues SF-01.",
  ]
}

test "an option says when it delays another turbine, or comes too late" {
  tab = open_tab("/")

  // P-203 can't reach a tower before March 15, and nothing can leave the yard and reach Gull Moor
  // before March 3.
  for name in ["SF-02", "SF-03"] { move_date(tab, name, "2027-03-12") }
  move_date(tab, "GM-03", "2027-03-02")
  expect tab.texts(css(".risk p")) == [
    "Best option: 3 swaps and no extra hauling. Still misses the date.",
    "Best option: 2 swaps and no extra hauling. Rescues SF-01, but delays SF-02.",
  ]

  tab.click("Review SF-01")
  expect tab.texts(css(".dates .badge")) == ["Rescued", "3 days late"]
}

// This turbine's first blade is damaged, and a spare could replace it.
fn open_with_damage(name: Name) -> BrowserTab {
  var board = empty_yard()
  add_set(edit board, name, [100, 100, 100], due: 5)
  add_spare(edit board, "S", 100)
  board.set_damaged("{name}1", true)
  open_board(board)
}

test "no name or date on a card is broken across lines, however wide the card is" {
  set_time_limit(120s)
  tab = open_with_damage("Fen SF-02")
  for width in 320..480 by 16 {
    tab.resize(width, 740)
    for (part, text) in [
      ("h2", "Fen SF-02"),
      ("h2", "Mar 6."),
      ("h2", "Fen SF-021"),
      ("p", "Fen SF-02."),
    ] {
      // A line is a little over 20 pixels high.
      expect tab.bounding_box(css(".risk {part} .whole", text: text)).height < 30.0
    }
  }
}

test "a name that's wider than a phone still stays inside its card" {
  set_time_limit(120s)
  tab = open_with_damage(Name("W".repeat(59)))
  tab.resize(360, 740)
  expect not tab.overflows_horizontally(css(".risk"))
}

test "a heading's first sentence stays on one line where it fits" {
  set_time_limit(120s)
  tab = open_tab("/")
  import_file(tab, "a.csv", "{turbine_header}\nHR-04,Kestrel 81,Harrow Ridge,2027-03-30")
  for width in [1400, 1360, 1440, 1000, 390] {
    tab.resize(width, 900)
    for (name, date) in [("GM-03", "Mar 6."), ("SF-01", "Mar 9."), ("HR-04", "Mar 30.")] {
      expect tab.bounding_box(css(".risk h2 .whole", text: name)).y
        == tab.bounding_box(css(".risk h2 .whole", text: date)).y
    }
  }
}
