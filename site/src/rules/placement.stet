// What dropping a blade somewhere on the board would do, so that the page can ask first.
import ./blades { Blade, Name, Stage }
import ./board { Board, Refusal, belongs_to, has_same_plan, may_follow, may_join, stays_in_its_set }
import ./pending

// It's a pending change, as pending.stet explains.
pub type Placement {
  pub readonly before: Board,
  pub readonly after: Board,
  // The complete set that the blade would be taken from, if there is one.
  pub readonly breaks: List<Name>,
  pub readonly installs_on: Name?,
}
  claim may_follow(@before, @after)
  claim every name: Name {
    if @before.is_complete(name) { @after.is_complete(name) or @breaks.has(name) }
  }
  claim every name in @breaks { @before.is_complete(name) and not @after.is_complete(name) }
  // It names a turbine exactly when it would install a blade on it.
  claim every name: Name {
    (@installs_on == name) == any serial, blade in @after.blades {
      blade.stage == :installed
        and @before.blades.get(serial)?.stage != Stage.installed
        and @after.is_in_set(serial, name)
    }
  }

// With no set, the blade becomes a spare.
pub fn Placement.new(before: Board, serial: Name, set: Name?, stage: Stage) -> Placement {
  // The blade ends up where it was dropped, with its measurements and any hold.
  claim if succeeds {
    belongs_to(result.after, serial, set)
      and before.blades.get(serial) is some(was)
      and result.after.blades.get(serial) is some(now)
      and now == Blade { ..was, stage, sent_to: now.sent_to }
  }

  // Nothing else moves.
  claim if succeeds {
    identical(result.before, before) and has_same_plan(before, result.after) and every other: Name {
      other == serial
        or (result.after.blades.get(other) == before.blades.get(other)
          and stays_in_its_set(before, result.after, other))
    }
  }

  // A drop into a set with room for it is accepted, and so is a spare at the port or the yard.
  claim if before.blades.get(serial) is some(was) and was.stage != :installed {
    match set {
      some(name) => if stage != :installed
          and (before.is_in_set(serial, name) or may_join(before, serial, name)) {
        succeeds
      }
      none => if stage is :port | :yard { succeeds }
    }
  }

  blade = before.blades.get(serial) else fail Refusal.unknown(serial)
  var after = copy before
  if set is some(name) { after.assign(serial, name) } else { after.unassign(serial) }

  // A blade that only changes its set is still where it was, even if that's another set's site.
  if stage != blade.stage { after.move_to(serial, stage) }

  breaks =
    before.turbines.keys().filter(name => before.is_complete(name) and not after.is_complete(name))
  installs_on = if stage == :installed and not blade.is_installed() { set } else { none }
  Placement { before, after, breaks, installs_on }
}

pub fn Placement.apply(self, edit board: Board) {
  claim may_follow(old board, board)
  claim succeeds == (old board == @before)
  claim if succeeds { board == @after } else { identical(board, old board) }

  pending.apply(edit board, @before, @after)
}
