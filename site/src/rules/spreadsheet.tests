import random
import ./blades { standard_serial }
import ./fixtures { blade_header, empty_yard, read_blades, turbine_header }
import ./turbine_import { add_turbines }

const spaces: List<Text> = ["", " ", "\u{a0}", "\u{2003}", "\u{202f}", "\u{3000}", "\u{2800}"]
const hidden: List<Text> = ["\u{ad}", "\u{200b}", "\u{200e}", "\u{2060}", "\u{feff}", "\u{1d}"]

// The word as it might be pasted, with capitals, hidden characters, and spaces at its ends.
fn disguise(word: Str, edit rng: random.Rng) -> Text {
  var pasted = ""
  for piece in [pick(spaces, edit rng)] + word.chars.map(it => "{it}") + [pick(spaces, edit rng)] {
    if rng.below(6) == 0 { pasted.add(pick(hidden, edit rng)) }
    pasted.add(if rng.below(3) == 0 { unicode.upper(piece) } else { piece })
  }

  if rng.below(3) == 0 { pasted + pick(hidden, edit rng) } else { pasted }
}

fn pick(choices: [Text], edit rng: random.Rng) -> Text { choices[rng.below(choices.size)] }

fn disguise_headings(file: Str, edit rng: random.Rng) -> Text {
  (headings, rows) = file.cut('\n')
  disguised = headings.split(',').list().map(heading => disguise(heading, edit rng))
  "{disguised.join(",")}\n{rows else ""}"
}

test "a file means the same, however its headings are spelled" (seed: Int) {
  var rng = random.new(seed)
  blades = "hold,stage,{blade_header}\ndamaged,Port,A,K,1,2\ndelayed to 2027-03-09,,B,O,3,4"
  expect read_blades(disguise_headings(blades, edit rng)) == read_blades(blades)

  installed = "{blades}\n,{disguise("installed", edit rng)},C,K,5,6"
  expect read_blades(disguise_headings(installed, edit rng)) fails BadLine {
    line: 4,
    fault: :installed("C"),
  }

  turbines = "{turbine_header}\nT,K,Far,2027-03-05"
  var plain = empty_yard(), pasted = empty_yard()
  _ = add_turbines(edit plain, turbines)
  _ = add_turbines(edit pasted, disguise_headings(turbines, edit rng))
  expect pasted == plain
}

test "two headings that read alike refuse either kind of file" (seed: Int) {
  var rng = random.new(seed), board = empty_yard()
  word = pick(["hold", "model", "note", "кран"], edit rng)
  (first, second) = (disguise(word, edit rng), disguise(word, edit rng))
  expect read_blades("{first},{second},{blade_header}\n") fails BadLine {
    line: 1,
    fault: :repeated_heading,
  }

  turbines = "{first},{turbine_header},{second}"
  expect add_turbines(edit board, turbines) fails BadLine { line: 1, fault: :repeated_heading }
}

test "a heading drops some characters that a serial keeps" {
  character = each("\u{1d}", "\u{2800}")
  expect key_of("hold{character}") == key_of("hold")
  expect standard_serial("K-119{character}") != standard_serial("K-119")
}
