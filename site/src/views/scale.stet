// Turns numbers into positions along one axis of a drawing.

// `low` is drawn at `start`, and `high` at `end`.
pub data Scale { low: F64, high: F64, start: F64, end: F64 }

// A scale with room for all the values, and a margin past the outer ones.
pub fn Scale.around(values: [Int], least_margin: Int, start: F64, end: F64) -> Scale {
  (least, most) = (values.min() else 0, values.max() else 0)
  margin = max(max(1, least_margin), (most - least) / 8)
  Scale { low: F64(least - margin), high: F64(most + margin), start, end }
}

pub fn Scale.at(self, value: F64) -> F64 {
  @start + (value - @low) / (@high - @low) * (@end - @start)
}

pub fn Scale.length_of(self, amount: F64) -> F64 { (@at(@low + amount) - @start).abs() }

// Up to six round numbers to label.
pub fn Scale.ticks(self) -> List<Int> {
  (first, last) = (whole(@low.ceil()), whole(@high.floor()))
  step = round_step((last - first).ceil_div(5))
  var found = List<Int>()
  for multiple in first.ceil_div(step)..=last.floor_div(step) { found.push(multiple * step) }
  found
}

// The first of 1, 2, 5, 10, 20, 50 and so on that's at least `least`.
fn round_step(least: Int) -> Int {
  var power = 1
  loop {
    for digit in [1, 2, 5] {
      if digit * power >= least { return digit * power }
    }

    power *= 10
  }
}

fn whole(number: F64) -> Int { number.to_int() else panic("a scale is made from Ints") }

test "a scale has round ticks, and can run upward" {
  scale = Scale.around([120, 280], 0, 200.0, 0.0)
  expect (scale.at(100.0), scale.at(250.0), scale.length_of(50.0)) == (200.0, 50.0, 50.0)
  expect scale.ticks() == [100, 150, 200, 250, 300]
  expect Scale.around([7], 0, 0.0, 10.0).ticks() == [6, 7, 8]
}
