import ./rules/forecast
import ./rules/fixtures {
  blade_header, board_with_a_delay, days_overdue, target_of, troubled_board,
}
import ./rules/search { find_regroupings }

// The turbines that a sentence names after this verb, and before the next.
fn named_after(sentence: Str, verb: Str) -> List<Text> {
  words = sentence.replace(",", "").replace("Rescues", "rescues").words().list()
  start = words.find(verb) else return []
  rest = words[start + 1..]
  end = rest.find_where(word => word is "rescues" | "leaves" | "delays") else rest.size
  rest[..end].filter(word => word.size == 1).map(word => Text(word)).sorted()
}

test "a card says whether its turbine keeps its date, and names each one that gains or loses" {
  set_time_limit(120s)
  (seed, today) = (each(0..3000), fixtures.day(0))
  board = if seed < 2000 { troubled_board(seed) } else { board_with_a_delay(seed) }
  for option in find_regroupings(board, target_of(board), today).options {
    said = summary(option, "A", today).outcome
    var rescued = List<Text>(), delayed = List<Text>()
    for name, turbine in option.after.turbines {
      earlier = board.turbines.get(name) else panic("a swap adds no turbine")
      (was, now) =
        (forecast.outlook(board, earlier, today), forecast.outlook(option.after, turbine, today))
      if name == "A" {
        expect said.starts_with("Still misses the date") == (now is not :on_time(_))
      } else if days_overdue(option.after, name) > days_overdue(board, name) {
        delayed.push(name)
      }

      if now is :on_time(_) and was is not :on_time(_) { rescued.push(name) }
    }

    expect named_after(said, "rescues") == rescued
    expect named_after(said, "delays") == delayed
    expect named_after(said, "leaves") == option.left_incomplete
  }
}

// Most figures are near a power of ten, where the limits are.
test "a figure is refused just if it's outside the range that the refusal gives" (
  power: u8,
  offset: i8,
  is_mass: Bool,
) {
  figure = Int(10).pow(power % 12) + offset % 3
  (cells, largest) = if is_mass { ("{figure},1", 1_000_000) } else { ("1,{figure}", 100_000_000) }
  _ = BladeImport(fixtures.empty_yard(), "{blade_header}\nA,K,{cells}") catch bad {
    expect bad_line(bad).contains(" from 1 to {largest.with_commas()}, ")
    expect not (1 <= figure <= largest)
    return
  }

  expect 1 <= figure <= largest
}

test "a sentence is cut at its spaces, but not inside a name or a date" {
  expect pieces("Öst 2 is due Mar 6, 2029.", ["Öst 2", "Mar 6, 2029"])
    == ["Öst 2", "is", "due", "Mar 6, 2029."]
  expect pieces("Rescues A B C and A", ["A B", "B C"]) == ["Rescues", "A B C", "and", "A"]
}
