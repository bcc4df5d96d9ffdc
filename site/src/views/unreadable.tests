import test_tabs { BrowserTab, css, open_blank_tab, open_tab, wait }
import ../reading { is_approved, lane, open_with_saved }

with test_tabs

fn warnings(tab: BrowserTab) -> Int {
  tab.texts(css("main [role=alert]")).count(text => text.contains("can't be read"))
}

const screens: List<Text> = ["Blades", "Models and sites", "Board"]

fn warnings_on_each_screen(tab: BrowserTab) -> List<Int> {
  screens.map(screen => {
    tab.click(screen)
    warnings(tab)
  })
}

test "an unreadable board is warned of and can be downloaded, until it's discarded" {
  tab = open_with_saved(`{"models":`)
  expect warnings_on_each_screen(tab) == [1, 1, 1]
  tab.click("Open K-112")
  tab.click("Remove blade")
  expect warnings(tab) == 1
  tab.reload()
  expect warnings_on_each_screen(tab) == [1, 1, 1]
  tab.click("Download it")
  expect tab.downloads().map(file => file.text()) == [`{"models":`]

  tab.click("Discard it")
  tab.click("Cancel")
  expect warnings(tab) == 1
  working = tab.stored(:local, "board")
  tab.click("Discard it")
  tab.click("Discard")
  expect warnings(tab) == 0
  tab.reload()
  expect warnings_on_each_screen(tab) == [0, 0, 0]
  expect tab.stored(:local, "board") == working and lane(tab, "HR-01") == "road: K-110 K-111"
}

type Ruin = cut_short | empty | breaks_a_rule

table text_of(ruin: Ruin) -> Str {
  :cut_short     => "\u{feff} \{\"é\r\n"
  :empty         => ""
  :breaks_a_rule => `{"models":{"":{"mass":1,"moment":1}},"sites":{},"blades":{},"turbines":{}}`
}

type Event = spoil(Ruin) | change | undo | start_empty | reload | discard_first | decline
type Events = List<Event> where it.size <= 10

// Downloads each board that the page warns of.
fn texts_on_offer(tab: BrowserTab) -> List<Text> {
  wait(2s)  // Chromium drops any download after the tenth in a burst.
  earlier = tab.downloads().size
  for number in 1..=warnings(tab) { tab.click(button_of(number, "Download it")) }
  tab.downloads()[earlier..].map(file => file.text())
}

fn button_of(number: Int, label: Str) -> Text {
  css(".unreadable:nth-of-type({number}) button", text: label)
}

fn site_names(tab: BrowserTab) -> List<Text> { tab.texts(css(".site h3")) }

test "whatever happens, each unreadable board is on offer until it's discarded" (events: Events) {
  set_time_limit(20m)
  tab = open_tab("/")
  tab.click("Models and sites")
  var kept = List<Text>()
  for number, event in events {
    match event {
      :spoil(ruin) => {
        // The page can't keep one that something else writes over.
        if tab.stored(:local, "board") is some(saved) and kept.has(saved) { continue }
        text = Text(text_of(ruin))
        if not kept.has(text) { kept.push(text) }
        tab.store(:local, "board", text)
        wait(1s)
      }
      :change => {
        for at, value in ["Site {number}", "9", "1"] {
          tab.type(css("[aria-label='New site'] label:nth-of-type({at + 1}) input"), value)
        }

        tab.click("Add site")
      }
      :undo => if not tab.is_disabled("Undo") {
        tab.click("Undo")
        if tab.is_visible("Undo it") { tab.click("Undo it") }
      }
      :start_empty => {
        for label in ["Backups and new boards", "Start an empty board", "Replace"] {
          tab.click(label)
        }

        expect warnings(tab) == kept.size
        tab.click("Models and sites")
      }
      :reload => {
        tab.reload()
        tab.click("Models and sites")
      }
      :discard_first | :decline => if texts_on_offer(tab).first() is some(text) {
        sites = site_names(tab)
        tab.click(button_of(1, "Discard it"))
        tab.click(if event == :decline { "Cancel" } else { "Discard" })
        if event != :decline { kept.retain(other => other != text) }
        expect site_names(tab) == sites
      }
    }

    expect warnings(tab) == kept.size
    expect texts_on_offer(tab).sorted() == kept.sorted()
  }
}

test "a second unreadable board doesn't take the first one's place" {
  tab = open_with_saved("first")
  tab.click("Approve SF-03")
  tab.store(:local, "board", "second")
  tab.reload()
  tab.click("Approve SF-03")
  tab.reload()
  expect texts_on_offer(tab).sorted() == ["first", "second"]
}

test "a board that an earlier version set aside is on offer" {
  tab = open_blank_tab()
  tab.store(:local, "board.unread", "old")
  tab.visit("/")
  expect texts_on_offer(tab) == ["old"]
}

test "a discard before any change is for good, in every tab" {
  tab = open_with_saved("lost")
  other = open_tab("/")
  tab.click("Discard it")
  other.click("Discard it")
  tab.click("Discard")
  other.click("Discard")
  expect warnings(tab) == 0 and warnings(other) == 0
  tab.reload()
  expect warnings(tab) == 0 and tab.is_visible("Start your own")
}

test "a change that had no room to be saved neither loses the unreadable board, nor is lost with it" {
  tab = open_with_saved("lost")
  tab.set_storage_full(true)
  tab.click("Approve SF-03")
  expect texts_on_offer(tab) == ["lost"] and tab.stored(:local, "board") == "lost"
  tab.set_storage_full(false)
  tab.click("Discard it")
  tab.click("Discard")
  expect is_approved(tab, "SF-03") and not tab.is_disabled("Undo")
  tab.reload()
  expect is_approved(tab, "SF-03") and warnings(tab) == 0
}
