// How disruptive a chain of swaps is, and the few best chains that have been found so far.
import ./proposal { Swap }

// Costs are compared field by field, from the top. No field is ever negative, and a chain only gets
// dearer as it grows, unless a short set gets a blade back.
pub data Cost {
  sets_left_short: Int = 0,
  dates_missed: Int = 0,
  days_late: Int = 0,
  blades_past_yard: Int = 0,
  extra_km: Int = 0,
  blades_moved: Int = 0,
  // The blades that are taken from sets and not replaced.
  blades_missing: Int = 0,
  // Breaks a tie in favor of disturbing the sets that are needed last.
  urgency: Int = 0,
  // If that ties too, it's those sets that should be the ones left short.
  urgency_left_short: Int = 0,
}

pub Cost is Ordered

// A chain that leaves more sets short than a better one is only worth a look if it saves something.
pub fn Cost.is_alternative_to(self, better: Cost) -> Bool {
  @sets_left_short <= better.sets_left_short
    or @days_late < better.days_late
    or @extra_km < better.extra_km
    or @blades_moved < better.blades_moved
}

pub data Entry { swaps: List<Swap>, cost: Cost }

// Whether there's no point in offering `other` too, since it costs no less and moves all the same
// blades, and perhaps more.
fn Entry.beats(self, other: Entry) -> Bool {
  @cost <= other.cost and @swaps.all(swap => other.swaps.any(it => it.serial == swap.serial))
}

// The cheapest comes first.
pub type Shortlist {
  pub readonly entries: List<Entry>,
  room: Size,
  // How often one entry has displaced several, and so left room for any that were turned away.
  pub readonly times_freed: Int = 0,
}

pub fn Shortlist.new(room: Size) -> Shortlist { Shortlist { entries: [], room } }

pub fn Shortlist.has_room_for(self, cost: Cost) -> Bool {
  @entries.size < @room or @entries.any(entry => cost < entry.cost)
}

pub fn Shortlist.offer(edit self, entry: Entry) {
  if @entries.any(listed => listed.beats(entry)) { return }
  if @entries.count(listed => entry.beats(listed)) > 1 { @times_freed += 1 }
  @entries.retain(listed => not entry.beats(listed))
  @entries.insert(@entries.count(listed => listed.cost <= entry.cost), entry)
  @entries.truncate(@room)
}

fn moving(serials: [Text], extra_km: Int) -> Entry {
  Entry { swaps: serials.map(serial => Swap { serial, to: none }), cost: Cost { extra_km } }
}

test "the cheapest are kept, without any that only adds to a better one" {
  var shortlist = Shortlist(2)
  shortlist.offer(moving(["a", "b"], 30))
  shortlist.offer(moving(["c"], 40))
  shortlist.offer(moving(["a"], 20))
  shortlist.offer(moving(["a", "d"], 25))
  shortlist.offer(moving(["e"], 50))
  expect shortlist.entries == [moving(["a"], 20), moving(["c"], 40)]
}

test "room is freed only when one entry displaces several" {
  var shortlist = Shortlist(3)
  shortlist.offer(moving(["a", "b", "c"], 40))
  shortlist.offer(moving(["a", "b"], 30))
  shortlist.offer(moving(["a", "d"], 30))
  expect shortlist.times_freed == 0
  shortlist.offer(moving(["a"], 20))
  expect shortlist.times_freed == 1 and shortlist.entries == [moving(["a"], 20)]
}
