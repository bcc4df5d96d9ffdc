// README.md's examples, done as it says and compared with what it shows.
import test_tabs { css, open_tab }
import ./reading { import_file, is_approved, notice, outlook }

with test_tabs

const readme: Str = embed "../../README.md"

fn is_quoted(words: Str) -> Bool { not words.is_empty() and readme.contains("\"{words}\"") }

test "GM-03 is rescued as the example says" {
  tab = open_tab("/")
  expect is_quoted(tab.texts(css(".risk h2"))[0])
  tab.click("Review GM-03")
  expect tab.count(css(".option")) == 3
  for part in ["strong", "span"] {
    expect is_quoted(tab.texts(css(".option[aria-pressed=true] {part}"))[0])
  }

  (serials, moves) = (tab.texts(css(".move strong")), tab.texts(css(".move span")))
  rows = List.filled_by(serials.size, at => "   | {serials[at]} | {moves[at]} |\n")
  expect readme.contains("|-|-|\n{rows.join("")}\n")

  tab.click("Apply and approve")
  expect is_quoted(notice(tab))
  for name in ["GM-03", "HR-02", "HR-03"] {
    expect is_approved(tab, name) and outlook(tab, name) == "On time"
  }
}

test "the example files go in as they're shown" {
  files = readme.split_text("```csv\n").list()[1..].map(rest => Text(rest.cut_text("```").0))
  tab = open_tab("/")
  for at, screen in ["Blades", "Board"] {
    tab.click(screen)
    import_file(tab, "{screen}.csv", files[at])
    expect notice(tab).starts_with("Imported") and is_quoted(notice(tab))
  }

  tab.click("Match spares")
  expect tab.texts(css("tr:has([data-set=SF-04]) .serial")) == ["P-210", "P-211", "P-212"]
}
