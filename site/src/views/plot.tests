import test_tabs { BrowserTab, css, open_tab }

fn number(tab: BrowserTab, selector: Str, attribute: Str) -> F64 {
  tab.attribute(css(selector), attribute)?.to_float() else panic("{selector} has no {attribute}")
}

fn corners(tab: BrowserTab, selector: Str) -> List<Text> {
  points = tab.attribute(css(selector), "points") else ""
  points.words().list().map(corner => "{corner}")
}

fn dot(tab: BrowserTab, serial: Str) -> Text {
  ["cx", "cy"].map(axis => number(tab, "[data-dot={serial}]", axis).to_fixed(1)).join(",")
}

fn is_near(a: F64, b: F64) -> Bool { (a - b).abs() < 0.001 }

test "the plot has the new sets to scale, each inside its tolerance" with test_tabs {
  tab = open_tab("/")
  tab.click("Review GM-03")
  expect tab.texts(css(".set-name")) == ["GM-03", "HR-02", "HR-03"]
  expect tab.texts(css(".dot-name")) == ["K-113", "K-116", "K-119", "K-109"]

  // K-113 is 52 kg and 1,100 kg·m above K-107, and the box is 60 kg by 1,200 kg·m.
  (box, low, high) =
    ("[data-set=GM-03] rect", "[data-dot=K-107]", "[data-set=GM-03] [data-dot=K-113]")
  (across, down) = (number(tab, box, "width"), number(tab, box, "height"))
  expect is_near(number(tab, low, "cx") - number(tab, box, "x"), across * 4.0 / 60.0)
  expect is_near(number(tab, high, "cx") - number(tab, low, "cx"), across * 52.0 / 60.0)
  expect is_near(number(tab, high, "cy") - number(tab, box, "y"), down * 50.0 / 1200.0)
  expect is_near(number(tab, low, "cy") - number(tab, high, "cy"), down * 1100.0 / 1200.0)

  // GM-03's triangle now ends at K-113, and its dashed one at K-109.
  expect corners(tab, "[data-set=GM-03] polygon")
    == ["K-107", "K-108", "K-113"].map(it => dot(tab, it))
  expect corners(tab, ".grid + .former") == ["K-107", "K-108", "K-109"].map(it => dot(tab, it))
}
