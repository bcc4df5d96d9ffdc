import test_tabs { open_tab, wait }
import ./reading { outlook }

with test_tabs

test "a board that's left open follows the calendar" {
  tab = open_tab("/")
  wait(24h)
  expect outlook(tab, "GM-02") == "On time"
  wait(24h)
  expect outlook(tab, "GM-02") == "1 day late"
}
