// The changes that the coordinator makes straight from the board, each with its questions and its
// notices.
import widgets/dialog
import widgets/toasts
import ./rules/blades { Name, Stage }
import ./rules/board { Board, Refusal }
import ./rules/placement { Placement }
import ./rules/proposal { Proposal }
import ./state
import ./wording

pub fn approve(name: Name) {
  state.change(board => board.approve(name)) catch refusal { return refuse(refusal) }
  toasts.show("The set for {name} is approved.", kind: :success)
}

pub fn regroup(option: Proposal) {
  state.change(board => option.apply(edit board)) catch _ {
    return toasts.show(wording.out_of_date, kind: :error)
  }

  rescued = option.effects(state.today).filter(effect => effect.is_rescue())
  dates =
    rescued.map(effect => " {effect.turbine.name} keeps {wording.day(effect.turbine.install_on)}.")
  toasts.show("Regrouped.{dates.join("")}", kind: :success)
}

// Puts a blade in a set, or among the spares, and at a stage.
pub action place(serial: Name, set: Name?, stage: Stage) {
  queue if running

  placement = Placement(state.board, serial, set, stage) catch refusal { return refuse(refusal) }
  for broken in placement.breaks {
    if not await confirm_breaking(serial, broken) { return }
  }

  if placement.installs_on is some(turbine) and not await confirm_installing(serial, turbine) {
    return
  }

  state.change(board => placement.apply(edit board)) catch _ {
    toasts.show(wording.out_of_date, kind: :error)
  }
}

fn confirm_breaking(serial: Str, turbine: Str) -> Bool {
  await dialog.confirm(
    "Take {serial} out of {turbine}?",
    detail: "That leaves {turbine} incomplete. It can't be installed until it has a third blade and is approved.",
    accept: "Take it out",
    is_destructive: true,
  )
}

fn confirm_installing(serial: Str, turbine: Str) -> Bool {
  await dialog.confirm(
    "Mark {serial} as installed on {turbine}?",
    detail: "An installed blade can't be moved or given to another set.",
    accept: "Mark as installed",
  )
}

fn refuse(refusal: Refusal) { toasts.show(wording.refusal(refusal), kind: :error) }
