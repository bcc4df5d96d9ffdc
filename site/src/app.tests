import test_tabs { css, open_tab, wait }
import ./reading { outlook }

with test_tabs

test "a board that's left open follows the calendar" {
  set_time_limit(120s)
  tab = open_tab("/")
  wait(24h)
  expect outlook(tab, "GM-02") == "On time"
  wait(24h)
  expect outlook(tab, "GM-02") == "1 day late"
}

test "every screen fits a phone" {
  set_time_limit(120s)
  tab = open_tab("/")
  tab.resize(360, 740)
  for screen in ["Blades", "Models and sites", "Board"] {
    tab.click(screen)
    expect not tab.overflows_horizontally(css("html"))
  }

  tab.click("Review GM-03")
  expect not tab.overflows_horizontally(css("dialog"))
}

test "random clicking and typing never makes the page panic" {
  set_time_limit(5m)
  open_tab("/").run_random_steps(150)
}
