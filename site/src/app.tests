import test_tabs { css, open_tab, wait }
import ./reading { outlook }

with test_tabs

test "a board that's left open follows the calendar" {
  set_time_limit(120s)
  tab = open_tab("/")
  wait(24h)
  expect outlook(tab, "GM-02") == "On time"
  wait(24h)
  expect outlook(tab, "GM-02") == "1 day late"
}

test "every screen fits a phone" {
  set_time_limit(120s)
  tab = open_tab("/")
  tab.resize(360, 740)
  for screen in ["Blades", "Models and sites", "Board"] {
    tab.click(screen)
    expect not tab.overflows_horizontally(css("html"))
  }

  tab.click("Review GM-03")
  expect not tab.overflows_horizontally(css("dialog"))
}

test "another screen starts at its top" {
  set_time_limit(120s)
  tab = open_tab("/")
  tab.resize(1200, 600)
  tab.scroll_by(css(".skyline h2"), 0.0, 500.0)
  expect tab.bounding_box(css("main")).y < 0.0
  tab.click("Models and sites")
  expect tab.bounding_box(css("main")).y > 0.0
}

test "random clicking and typing never makes the page panic" {
  set_time_limit(5m)
  open_tab("/").run_random_steps(150)
}
