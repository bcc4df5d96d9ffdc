// The changes that the coordinator makes, each with its questions and its notices.
import time
import widgets/dialog
import widgets/toasts
import ./rules/blades { Name, Stage }
import ./rules/board { Board, Refusal }
import ./rules/matching { Match }
import ./rules/pending { OutOfDate }
import ./rules/placement { Placement }
import ./rules/proposal { Proposal }
import ./rules/schedule
import ./navigation
import ./state
import ./wording

// Makes a change and says so, along with any approval that it has cost and any other warning. If
// the change is refused, this says why and returns false.
pub fn save(
  done: Str,
  make_change: pure fn(edit Board) fails Refusal,
  warning: Text? = none,
) -> ignorable Bool {
  before = copy state.board
  state.change(make_change) catch refusal {
    refuse(refusal)
    return false
  }

  announce(done, before, warning: warning)
  true
}

// Says that a change to this board is done, along with any approval that it has cost.
pub fn announce(done: Str, before: Board, warning: Text? = none) {
  var warnings = List<Text>()
  lost = schedule.approvals_lost(before, state.board)
  if not lost.is_empty() {
    warnings.push("That withdraws the approval of {wording.listed(lost)}.")
  }

  if warning is some(words) { warnings.push(words) }
  if warnings.is_empty() {
    toasts.show(done, kind: :success)
  } else {
    toasts.show("{done} {warnings.join(" ")}", kind: :warning, duration: 10s)
  }
}

// Saves a change that was worked out earlier, as rules/pending.stet explains. If the board has
// changed since then, this says so and returns false.
pub fn save_pending(apply: fn() fails OutOfDate, notice_time: Duration = 5s) -> ignorable Bool {
  apply() catch _ {
    toasts.show(wording.out_of_date, kind: :error, duration: notice_time)
    return false
  }

  true
}

pub fn remove_blade(serial: Name) -> Bool {
  warning: Text? = if state.board.set_of(serial) is some(name) and state.board.is_complete(name) {
    "{name} is left incomplete."
  } else {
    none
  }

  save("{serial} is removed.", board => board.remove_blade(serial), warning: warning)
}

pub fn approve(name: Name) {
  save("The set for {name} is approved.", board => board.approve(name))
}

pub fn hold_for_damage(serial: Name) {
  if save("{serial} is on hold.", board => board.set_damaged(serial, true)) { offer_rescue(serial) }
}

pub fn hold_for_delay(serial: Name, until: time.Date) {
  if save("{serial} is on hold.", board => board.set_delay(serial, until)) { offer_rescue(serial) }
}

// If a hold puts a date at risk, the page goes straight on to the ways of rescuing it.
fn offer_rescue(serial: Name) {
  if state.board.set_of(serial) is some(name) and state.lane_of(name)?.is_at_risk() == true {
    navigation.open(:regroup(name))
  }
}

pub fn regroup(option: Proposal) {
  if not save_pending(() => state.change(board => option.apply(edit board))) { return }
  rescued = option.effects(state.today).filter(effect => effect.is_rescue())
  dates =
    rescued.map(effect => " {effect.turbine.name} keeps {wording.day(effect.turbine.install_on)}.")
  toasts.show("Regrouped.{dates.join("")}", kind: :success)
}

// Returns false if the board has changed since the match was worked out.
pub fn apply_match(proposed: Match) -> Bool {
  if not save_pending(() => state.change(board => proposed.apply(edit board))) { return false }
  filled = Set.of(proposed.gifts.map(gift => gift.turbine)).size
  toasts.show("Filled and approved {filled.with_noun("set", "sets")}.", kind: :success)
  true
}

// Puts a blade in a set, or among the spares, and at a stage.
pub action place(serial: Name, set: Name?, stage: Stage) {
  queue if running

  placement = Placement(state.board, serial, set, stage) catch refusal { return refuse(refusal) }
  if not await confirm_drop(serial, placement) { return }
  save_pending(() => state.change(board => placement.apply(edit board)))
}

// Asks about each set that a drop breaks, and about installing. Most drops need no question.
fn confirm_drop(serial: Str, placement: Placement) -> Bool {
  claim if result {
    every name in placement.breaks { confirm_breaking(turbine: name) returned true }
  }

  claim if result and placement.installs_on is some(name) {
    confirm_installing(turbine: name) returned true
  }

  for broken in placement.breaks {
    if not await confirm_breaking(serial, broken) { return false }
  }

  turbine = placement.installs_on else return true
  await confirm_installing(serial, turbine, schedule.damaged_in(placement.after, turbine))
}

fn confirm_breaking(serial: Str, turbine: Str) -> Bool {
  claim if result { dialog.confirm returned true }

  await dialog.confirm(
    "Take {serial} out of {turbine}?",
    detail: "That leaves {turbine} incomplete. It can't be installed until it has a third blade and is approved.",
    accept: "Take it out",
    is_destructive: true,
  )
}

fn confirm_installing(serial: Str, turbine: Str, damaged: [Name]) -> Bool {
  claim if result { dialog.confirm returned true }

  await dialog.confirm(
    "Mark {serial} as installed on {turbine}?",
    detail: "{wording.damage_to_match(damaged)}An installed blade can't be moved or given to another set.",
    accept: "Mark as installed",
  )
}

// Undoes a change, or redoes one.
pub action retrace(direction: state.Direction) {
  skip if running

  step = state.next_step(direction) else return
  blades = schedule.taken_down(step.before, step.after)
  if not blades.is_empty() and not await confirm_taking_down(direction, blades) { return }
  save_pending(() => state.take_step(step))
}

fn confirm_taking_down(direction: state.Direction, serials: [Name]) -> Bool {
  // Replacing the board can take down a whole farm.
  blades = if serials.size > 3 { "{serials.size} blades" } else { wording.listed(serials) }
  (question, accept) = match direction {
    :undo => ("Undo the installation of {blades}?", "Undo it")
    :redo => ("Redo a change that takes down {blades}?", "Redo it")
  }

  await dialog.confirm(
    question,
    detail: "A blade that's no longer marked as installed can be given to another set.",
    accept: accept,
    is_destructive: true,
  )
}

fn refuse(refusal: Refusal) { toasts.show(wording.refusal(refusal), kind: :error) }
