import test_tabs { css, open_tab }
import ../reading { lane, notice }

with test_tabs

test "a new blade is a spare that the search can use, and can't be entered twice" {
  tab = open_tab("/")
  tab.click("Add blade")
  tab.type("Serial", " k-121 ")
  tab.type("Mass, kg", "21,410")
  tab.click("Add")
  expect tab.is_disabled("Undo")
  tab.type("Static moment, kg·m", "514800")
  tab.type("Stage", "Storage yard")
  tab.click("Add")
  expect lane(tab, "Spares") == "port: K-120; yard: K-119 P-210 K-121"
  expect tab.is_visible("Best option: 1 swap and no extra hauling. Rescues GM-03.")
  expect tab.value("Serial") == "" and tab.is_focused("Serial")

  tab.type("Serial", "k-107")
  tab.type("Mass, kg", "21410")
  tab.type("Static moment, kg·m", "514800")
  tab.click("Add")
  expect notice(tab).contains("K-107 is already on the board.")
  expect tab.value("Mass, kg") == "21410"
}

test "a serial that's pasted with another dash or a hidden character is still the same blade" {
  tab = open_tab("/")
  tab.click("Add blade")
  tab.type("Serial", each("K\u{2011}101", "K-101\u{200b}"))
  tab.type("Mass, kg", "21410")
  tab.type("Static moment, kg·m", "514800")
  tab.click("Add")
  expect notice(tab).contains("K-101 is already on the board.")
  expect lane(tab, "Spares") == "port: K-120; yard: K-119 P-210"
}

test "an empty board needs a model before a blade" {
  tab = open_tab("/")
  for label in ["Start your own", "Replace", "Add blade"] { tab.click(label) }
  expect tab.texts(css("dialog .alert")) == ["The board needs a blade model first."]
}
