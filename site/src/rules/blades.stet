// What the board knows about one blade, and when blades are close enough to share a rotor.
import json { Json }
import time
import unicode

pub const longest_name = 60

// Serials and the names of models, sites and turbines are also their keys on the board. A letter
// with its accents is one character, and no text has more characters than bytes.
pub type Name = Text
  where 1 <= it.size and (it.size <= longest_name or unicode.grapheme_count(it) <= longest_name),
    "Give a name of up to 60 characters."

// The upper limits are far beyond any real blade, and are only there to catch a slip of the hand.
pub const largest_mass = 1_000_000
pub const largest_moment = 100_000_000

pub type Mass = Int where 1 <= it <= largest_mass, "Give whole kilograms, from 1 to 1,000,000."
pub type Moment = Int where 1 <= it <= largest_moment, "Give whole kg·m, from 1 to 100,000,000."
pub type Spread = Int where 0 <= it <= 1_000_000, "Give a whole number from 0 to 1,000,000."

// A blade's mass in kg, and its static moment about the root in kg·m.
pub data Balance is Json { mass: Mass, moment: Moment }

// The most that any two blades of a set may differ by.
pub data Tolerance is Json { mass: Spread, moment: Spread }

pub table Stage | label: Str     | whereabouts: Str {
  port          | "Port"         | "at the port"
  yard          | "Storage yard" | "in the yard"
  road          | "On the road"  | "on the road"
  tower         | "At the tower" | "at the tower"
  installed     | "Installed"    | "installed"
}

pub Stage is Json

pub fn Stage.has_left_yard(self) -> Bool { self is :road | :tower | :installed }

// A damaged blade can't be used at all. A delayed one can travel on from its date.
pub type Hold = damaged | delayed(until: time.Date) | damaged_and_delayed(until: time.Date)
pub Hold is Json

pub table hold_for(is_damaged: Bool, delayed_until: time.Date?) -> Hold? {
  false | none        => none
  true  | none        => :damaged
  false | some(until) => :delayed(until)
  true  | some(until) => :damaged_and_delayed(until)
}

pub data Blade is Json {
  key serial: Name,
  model: Name,
  balance: Balance,
  stage: Stage = :port,
  hold: Hold? = none,
  // The site that it's at, or whose road it's on, once it has left the yard. A swap doesn't move a
  // blade by itself, so this may not be the site of the set that it's in now.
  sent_to: Name? = none,
}

// A serial in capitals, with plain dashes and spaces and nothing hidden. Pasted text can spell one
// in many ways that read alike, and a blade that was entered twice could end up in two sets.
//
// Unlike `is_hidden` for headings, this keeps control characters and the blank Braille cell, on
// purpose. Serials are saved, so dropping more would make one blade of two that a board has now.
pub fn standard_serial(typed: Str) -> Text {
  var plain = ""
  for character in unicode.nfkd(typed).chars {
    if not unicode.is_default_ignorable(character) {
      plain.push_char(if is_dash(character) { '-' } else { character })
    }
  }

  unicode.nfc(unicode.upper(unicode.words(plain).join(" ")))
}

fn is_dash(character: Char) -> Bool {
  character == minus_sign or unicode.category(character) == :dash_punctuation
}

const minus_sign: Char = '\u{2212}'

pub fn Blade.is_installed(self) -> Bool { @stage == :installed }
pub fn Blade.is_damaged(self) -> Bool { @hold is some(:damaged | :damaged_and_delayed(_)) }

pub fn Blade.delayed_until(self) -> time.Date? {
  if @hold is some(:delayed(until) | :damaged_and_delayed(until)) { until } else { none }
}

pub fn Tolerance.allows(self, a: Balance, b: Balance) -> Bool {
  claim result
    == (max(a.mass, b.mass) - min(a.mass, b.mass) <= @mass
      and max(a.moment, b.moment) - min(a.moment, b.moment) <= @moment)

  (a.mass - b.mass).abs() <= @mass and (a.moment - b.moment).abs() <= @moment
}

test "a difference of exactly the tolerance is allowed, in either direction" {
  tolerance = Tolerance { mass: 10, moment: 100 }
  middle = Balance { mass: 500, moment: 9000 }
  expect tolerance.allows(middle, Balance { mass: 510, moment: 8900 })
  expect tolerance.allows(middle, Balance { mass: 490, moment: 9100 })
  expect not tolerance.allows(middle, Balance { mass: 511, moment: 9000 })
  expect not tolerance.allows(middle, Balance { mass: 500, moment: 8899 })
}
