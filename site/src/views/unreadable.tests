import test_tabs { BrowserTab, css, open_blank_tab }
import ../reading { lane }

with test_tabs

fn open_with_saved(text: Str) -> BrowserTab {
  tab = open_blank_tab()
  tab.store(:local, "board", text)
  tab.visit("/")
  tab
}

fn warnings(tab: BrowserTab) -> Int {
  tab.texts(css("main [role=alert]")).count(text => text.contains("can't be read"))
}

const screens: List<Text> = ["Blades", "Models and sites", "Board"]

fn warnings_on_each_screen(tab: BrowserTab) -> List<Int> {
  screens.map(screen => {
    tab.click(screen)
    warnings(tab)
  })
}

test "an unreadable board is warned of and can be downloaded, until it's discarded" {
  tab = open_with_saved(`{"models":`)
  expect warnings_on_each_screen(tab) == [1, 1, 1]
  tab.click("Open K-112")
  tab.click("Remove blade")
  expect warnings(tab) == 1
  tab.reload()
  expect warnings_on_each_screen(tab) == [1, 1, 1]
  tab.click("Download it")
  expect tab.downloads().map(file => file.text()) == [`{"models":`]

  tab.click("Discard it")
  tab.click("Cancel")
  expect warnings(tab) == 1
  working = tab.stored(:local, "board")
  tab.click("Discard it")
  tab.click("Discard")
  expect warnings(tab) == 0
  tab.reload()
  expect warnings_on_each_screen(tab) == [0, 0, 0]
  expect tab.stored(:local, "board") == working and lane(tab, "HR-01") == "road: K-110 K-111"
}
