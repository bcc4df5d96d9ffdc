// The same numbers every time, by Marsaglia's xorshift. Stet's `random` works in 64 bits, which is
// too slow in a page for the millions of draws that a large match takes.

pub type Dice { state: u32 }

pub fn Dice.new() -> Dice { Dice { state: 2_463_534_242 } }

pub fn Dice.below(edit self, limit: Size) -> Size {
  @state ^= @state <<% 13
  @state ^= @state >> 17
  @state ^= @state <<% 5
  Int(@state) % limit
}

pub fn Dice.one_in(edit self, odds: Size) -> Bool { @below(odds) == 0 }
pub fn Dice.toss(edit self) -> Bool { @one_in(2) }
pub fn Dice.pick<T: Copy>(edit self, choices: [T]) -> T { choices[@below(choices.size)] }

// All of the choices, or this many of them if there are more.
pub fn Dice.some_of(edit self, take choices: List<Size>, most: Size) -> List<Size> {
  if choices.size <= most { return choices }
  for at in 0..most { choices.swap(at, at + @below(choices.size - at)) }
  choices[..most]
}

test "the draws are always the same, as every large match depends on them" {
  var dice = Dice()

  // These are the last digits of the first three numbers in Marsaglia's sequence from this seed.
  expect List.filled_by(3, _ => dice.below(1000)) == [715, 906, 800]
}
