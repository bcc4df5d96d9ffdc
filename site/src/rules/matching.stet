// A match of spares into sets that hasn't been made yet. Whatever chooses the blades, they reach
// the board only as a Match, which gives them out by the board's own rules.
import ./blades { Name }
import ./board {
  Board, Refusal, belongs_to, has_same_plan, is_short, may_follow, only_adds_to_sets,
  stays_in_its_set,
}
import ./pending

// A spare, and the turbine that it's to go to.
pub data Gift { serial: Name, turbine: Name }

// It's a pending change, as pending.stet explains.
pub type Match {
  pub readonly before: Board,
  pub readonly after: Board,
  pub readonly gifts: List<Gift>,
}
  claim gives_only(@gifts, @before, @after)
  // Each set that gets a blade is approved, and no other approval changes.
  claim every name: Name {
    @after.is_approved(name)
      == (@before.is_approved(name) or any gift in @gifts { gift.turbine == name })
  }

// Each gift was an undamaged spare, is listed once and is now in its set, which was short. No other
// blade has changed sets, and none has been moved, measured, held or released.
spec fn gives_only(gifts: [Gift], was: Board, now: Board) -> Bool {
  identical(now.blades, was.blades)
    and has_same_plan(was, now)
    and (every at, gift in gifts {
      belongs_to(was, gift.serial, none)
        and was.blades.get(gift.serial)?.is_damaged() == false
        and is_short(was, gift.turbine)
        and belongs_to(now, gift.serial, gift.turbine)
        and every earlier in gifts[..at] { earlier.serial != gift.serial }
    })
    and every serial: Name {
      (any gift in gifts { gift.serial == serial }) or stays_in_its_set(was, now, serial)
    }
}

// The blade is damaged, is in a set, or has already been given to one.
pub data NotASoundSpare { serial: Name }

// Works out the board after these gifts. It fails unless they complete each set that gets one.
pub fn Match.new(before: Board, gifts: List<Gift>) -> Match {
  claim if succeeds { identical(result.before, before) and result.gifts == gifts }

  var after = copy before
  for at, gift in gifts {
    invariant gives_only(gifts[..at], before, after)
    invariant only_adds_to_sets(before, after)

    blade = before.blades.get(gift.serial) else fail Refusal.unknown(gift.serial)
    if blade.is_damaged() or after.set_of(gift.serial) is not none {
      fail NotASoundSpare { serial: gift.serial }
    }

    after.assign(gift.serial, gift.turbine)
  }

  for at, gift in gifts {
    invariant gives_only(gifts, before, after)
    invariant every name: Name {
      after.is_approved(name)
        == (before.is_approved(name) or any done in gifts[..at] { done.turbine == name })
    }

    after.approve(gift.turbine)
  }

  Match { before, after, gifts }
}

pub fn Match.apply(self, edit board: Board) {
  claim may_follow(old board, board)
  claim succeeds == (old board == @before)
  claim if succeeds { board == @after } else { identical(board, old board) }

  pending.apply(edit board, @before, @after)
}
