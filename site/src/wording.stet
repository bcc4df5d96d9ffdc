// How the page puts the rules' answers into words.
import locale
import time
import ./rules/blade_import { BladeImport }
import ./rules/blades { Blade, Name, longest_name }
import ./rules/board { Refusal }
import ./rules/forecast { Outlook }
import ./rules/match_search { Line, Reason }
import ./rules/proposal { Effect, Haul, Proposal, Swap }
import ./rules/schedule { Lane }
import ./rules/spreadsheet { BadLine }
import ./state

// A date that's far off has its year, which also shows up a year that was mistyped.
pub fn day(date: time.Date) -> Text {
  is_near = time.days_between(state.today, date).abs() <= 180
  locale.date(date, style: if is_near { :month_and_day } else { :medium })
}

pub fn days(count: Int) -> Text { count.with_noun("day", "days") }

pub fn late(count: Int) -> Text { "{days(count)} late" }

pub fn outlook(forecast: Outlook) -> Text {
  match forecast {
    :installed => "Installed"
    :on_time(_) => "On time"
    :late(count) => late(count)
    :damaged => "Damaged blade"
    :unbalanced => "Out of balance"
    :short(missing) => "{missing.with_noun("blade", "blades")} short"
  }
}

// The class that colors an outlook.
pub table tone(forecast: Outlook) -> Literal {
  :installed  => "done"
  :on_time(_) => "success"
  :late(_)    => "warning"
  else        => "danger"
}

pub const damage = "Damaged"

pub fn delay(until: time.Date) -> Text { "Delayed to {day(until)}" }

pub fn holds(blade: Blade) -> List<Text> {
  var words = List<Text>()
  if blade.is_damaged() { words.push(damage) }
  if blade.delayed_until() is some(until) { words.push(delay(until)) }
  words
}

// The mark on a blade that was sent somewhere other than the site where it's wanted.
pub fn recall(blade: Blade, wanted_at: Text?) -> Text? {
  sent_to = try blade.sent_to
  if wanted_at == sent_to or blade.is_installed() { none } else { "Recall from {sent_to}" }
}

pub const out_of_date = "The board changed in the meantime, so nothing was done. Please try again."

pub fn refusal(reason: Refusal) -> Text {
  match reason {
    :unknown(name) => "{name} isn't on the board."
    :name_taken(name) => "{name} is already on the board."
    :installed(serial) => "{serial} is installed, so it stays as it is."
    :held(serial) => "{serial} is on hold. Release it before installing it."
    :wrong_model(serial, turbine) => "{serial} isn't the model that {turbine} takes."
    :set_full(turbine) => "{turbine} already has three blades. Move one to the spares first."
    :not_balanced(turbine) => "{turbine} doesn't have three blades within the tolerance."
    :not_approved(turbine) => "Approve the set for {turbine} before installing its blades."
    :needs_set(serial) => "Put {serial} in a set before sending it to a site."
    :being_built(turbine) => "{turbine} has installed blades, so it can't be moved or removed."
    :in_use(name) => "{name} can't be removed while a blade or a turbine uses it."
  }
}

pub fn bad_name(what: Str) -> Text {
  "{what} is blank, or has more than {longest_name} characters."
}

pub fn bad_line(bad: BadLine) -> Text {
  problem = match bad.fault {
    :not_csv => "This can't be read as a row of the table."
    :no_column(name) => "There's no column called {name}."
    :repeated_heading => "Two columns have the same heading."
    :bad_hold => `A hold has to be blank, "damaged", or like "delayed to 2027-03-31" or "damaged and delayed to 2027-03-31".`
    :bad_figure(column, largest) =>
      "{column} has to be a whole number from 1 to {largest.with_commas()}, in plain digits."
    :bad_name(column) => bad_name("The {column}")
    :bad_date(column) => "{column} has to be a real date, written like 2027-04-02."
    :unknown(column, name) => "There's no {column} called {name} on the board."
    :installed(serial) => "{serial} is listed as installed, so it can't become a spare. To move a whole board, use a backup."
    :repeated(serial) => "{serial} is in the file twice."
    :other_model(serial, own, given) => "The model of {serial} is {own}, not {given}."
    :ambiguous(serial) =>
      "{serial} is on the board under more than one spelling, so this could be either blade."
    :refused(:installed(serial)) => "{serial} is installed, so its measurements can't be changed."
    :refused(reason) => refusal(reason)
  }

  "Line {bad.line}: {problem}"
}

pub fn imported(file: BladeImport) -> Text {
  counts = [(file.added(), "added"), (file.updated(), "updated"), (file.unchanged, "unchanged")]
  "Imported blades: {listed(counts.map(((count, kind)) => "{count.with_commas()} {kind}"))}."
}

pub fn ignored(headings: [Text]) -> Text? {
  quoted = listed(headings.map(heading => "\"{heading}\""))
  match headings.size {
    0 => none
    1 => "The column {quoted} was ignored."
    else => "The columns {quoted} were ignored."
  }
}

// Why a turbine's date is at risk.
pub fn trouble(lane: Lane) -> Text {
  delayed = lane.blades.filter(blade => blade.delayed_until() is not none)
  match lane.outlook {
    :damaged => "{subject(lane.blades.filter(blade => blade.is_damaged()))} damaged."
    :late(count) if not delayed.is_empty() =>
      "{subject(delayed)} delayed, and the set will be {late(count)}."
    :late(count) => "The set will be {late(count)}."
    :unbalanced => "Its blades are outside the tolerance."
    :short(missing) => "It needs {missing.with_noun("more blade", "more blades")}."
    :installed | :on_time(_) => "Its date is safe."
  }
}

fn subject(blades: [Blade]) -> Text {
  "{listed(blades.map(blade => blade.serial))} {if blades.size == 1 { "is" } else { "are" }}"
}

// What to know before installing a blade whose set has these damaged ones.
pub fn damage_to_match(serials: [Name]) -> Text {
  match serials.size {
    0 => ""
    1 => "{listed(serials)} is damaged, and its replacement will have to match what's installed. "
    else =>
      "{listed(serials)} are damaged, and their replacements will have to match what's installed. "
  }
}

// Such as "A, B and C".
pub fn listed(names: [Text]) -> Text {
  if names.size < 2 { return names.join("") }
  "{names[..names.size - 1].join(", ")} and {names[names.size - 1]}"
}

// Cuts a sentence at each space that isn't inside one of these phrases.
pub fn pieces(sentence: Str, phrases: [Text]) -> List<Text> {
  var found = List<Text>(), start = 0, whole_until = 0
  for at in 0..sentence.size {
    for phrase in phrases {
      if sentence.bytes[at..].starts_with(phrase) {
        whole_until = max(whole_until, at + phrase.size)
      }
    }

    if sentence[at] == ' ' and at >= whole_until {
      found.push(sentence[start..at])
      start = at + 1
    }
  }

  found + [sentence[start..]]
}

pub fn swaps(option: Proposal) -> Text {
  option.swaps.count(swap => swap.to is not none).with_noun("swap", "swaps")
}

pub fn hauling(km: Int) -> Text {
  if km == 0 { "no extra hauling" } else { "{km.with_commas()} km of extra hauling" }
}

// What an option does to the date of the turbine that it's for, and to the others.
pub fn outcome(option: Proposal, turbine: Name, today: time.Date) -> Text {
  effects = option.effects(today)
  rescued = effects.filter(effect => effect.is_rescue()).map(effect => effect.turbine.name)
  others = effects.filter(effect => effect.turbine.name != turbine)
  delayed = others.filter(effect => effect.is_delay()).map(effect => effect.turbine.name)
  var harms = List<Text>()
  if not option.left_incomplete.is_empty() {
    harms.push("leaves {listed(option.left_incomplete)} incomplete")
  }

  if not delayed.is_empty() { harms.push("delays {listed(delayed)}") }
  if rescued.has(turbine) { return "Rescues {listed(rescued)}{clause("but", harms)}" }
  "Still misses the date{clause("and", harms)}{clause("but rescues", rescued)}"
}

fn clause(lead: Str, items: [Text]) -> Text {
  if items.is_empty() { "" } else { ", {lead} {listed(items)}" }
}

// What an option's card says about mending one turbine's set.
pub data Summary { takes: Text, effort: Text, outcome: Text }

pub fn summary(option: Proposal, turbine: Name, today: time.Date) -> Summary {
  Summary {
    takes: "takes {listed(option.blades_for(turbine))}",
    effort: "{swaps(option)}, {hauling(option.extra_km())}",
    outcome: outcome(option, turbine, today),
  }
}

pub fn moves(chain: [Swap]) -> Text {
  "Moves {listed(chain.map(swap => "{swap.serial} to {swap.to else "the spares"}"))}"
}

// Where a swapped blade is, and what that means for the trucks.
pub fn journey(haul: Haul) -> Text {
  blade = haul.blade
  held = holds(blade).map(hold => "{hold}. ").join("")
  sent_to = blade.sent_to else return "{held}Still {blade.stage.whereabouts}."
  place = match blade.stage {
    :road if haul.from?.site == sent_to => "On the road to {sent_to}"
    :road => "On the road back from {sent_to}"
    else => "At {sent_to}"
  }

  next = match haul.to?.site {
    some(site) if site == sent_to => "where it's still wanted"
    some(site) => "so it goes back by the yard to {site}"
    none => "so it goes back to the yard"
  }

  "{held}{place}, {next}."
}

pub fn change(effect: Effect) -> Text {
  match effect.now.outlook {
    :on_time(days_to_spare) => ready(days_to_spare)
    else => "Was: {outlook(effect.was.outlook).lower_ascii()}"
  }
}

pub fn ready(days_to_spare: Int) -> Text {
  if days_to_spare == 0 { "Ready on the day" } else { "Ready with {days(days_to_spare)} to spare" }
}

// Such as "Fills 28 of 30 short sets. 27 are on time."
pub fn match_count(lines: [Line]) -> Text {
  filled = lines.count(line => line.stays_short is none)
  on_time = lines.count(line => line.outlook.keeps_date())
  count = "Fills {filled} of {lines.size.with_noun("short set", "short sets")}."
  if filled == 0 { count } else { "{count} {on_time.with_noun("is", "are")} on time." }
}

pub fn spares_remaining(spares: [Blade]) -> Text {
  damaged = spares.count(blade => blade.is_damaged())
  count = spares.size.with_noun("spare remains", "spares remain")
  if damaged == 0 {
    "{count}."
  } else {
    "{count}, of which {damaged.with_noun("is", "are")} damaged."
  }
}

pub table why_short(reason: Reason) -> Str {
  :left_out  => "Left out by you"
  :damaged   => "It has a damaged blade"
  :disagree  => "Its blades disagree"
  :no_spares => "No matching spares left"
}
