// A board that keeps wind turbine blades in balanced sets of three on their way to the towers.
import widgets/dialog
import widgets/shortcuts
import widgets/tabs
import widgets/toasts
import widgets/tooltips
import ./commands
import ./navigation { Screen }
import ./rules/blade_import
import ./rules/board { keeps_installed }
import ./rules/matching
import ./rules/pending
import ./rules/placement
import ./rules/proposal
import ./state
import ./views/attention { Attention }
import ./views/match_spares { MatchDialog, MatchPrompt }
import ./views/project { FirstSteps, ProjectDialog, Tips, TurbineImport }
import ./views/register { Register }
import ./views/regroup { RegroupDialog }
import ./views/blade { BladeDialog }
import ./views/new_blade { NewBladeDialog }
import ./views/lanes { Lanes }
import ./views/setup { Setup }
import ./views/skyline { Skyline }
import ./views/toolbar { Toolbar }
import ./views/turbine { NewTurbineDialog, TurbineDialog }
import ./views/unreadable { UnreadableWarnings }

// Only these four save a board. The first keeps the rules for changes, the next two replace it all,
// and the last saves it as it is.
claim never uses Storage.set except [
  state.change,
  state.start_over,
  state.take_step,
  state.discard_unreadable,
]

// A board that can't be read is discarded only after a yes.
claim before state.discard_unreadable(_) { dialog.confirm returned true }

// A board is replaced, or a blade dropped, only once the coordinator has been asked.
claim before state.start_over(_) { dialog.confirm returned true }

claim before placement.Placement.apply(drop, _) {
  commands.confirm_drop(placement: drop) returned true
}

// Nor does Undo or Redo disturb an installed blade without a yes.
claim before state.take_step(step) {
  keeps_installed(step.before, step.after) or dialog.confirm returned true
}

// A chain is applied only by the button of the dialog that shows what it breaks.
claim never uses proposal.Proposal.apply except [regroup.apply]

// And a match only by the button of the dialog that shows it.
claim never uses matching.Match.apply except [match_spares.apply]

// Nothing gets round those claims by calling what the pending changes share.
claim never uses pending.apply except [
  proposal.Proposal.apply,
  placement.Placement.apply,
  matching.Match.apply,
  blade_import.BladeImport.apply,
]

const keys = [
  shortcuts.Command { id: state.Direction.undo, label: "Undo", keys: "mod+z" },
  shortcuts.Command { id: state.Direction.redo, label: "Redo", keys: "mod+shift+z" },
]

view Page() {
  var listener = shortcuts.Listener()

  <div
    id="top"
    class="shell"
    on.keydown={if @listener.press(event, keys) is some(direction) { commands.retrace(direction) }}
  >
    <header>
      <h1 class="brand">
        <img src="/icon.svg" alt="" width="28" height="28"/><span>"Blade Set Board"</span>
      </h1>
      <tabs.Tabs
        id="screens"
        aria-label="Screens"
        items={Screen.all}
        selected={navigation.screen}
        on.select={navigation.show(value)}
      >
        view label(screen) { {screen.label} }
      </tabs.Tabs>
      <Toolbar/>
    </header>
    <main>
      <UnreadableWarnings/>
      <tabs.Panel id="screens" class="screen">
        match navigation.screen {
          :board => <BoardScreen/>
          :register => <Register/>
          :setup => <Setup/>
        }
      </tabs.Panel>
    </main>
    <OpenSheet/>
    <dialog.ConfirmDialog/>
    <toasts.ToastList/>
    <tooltips.Tooltips/>
  </div>
}

view BoardScreen() {
  <Skyline/>
  <MatchPrompt/>
  <Attention/>
  if state.board.turbines.is_empty() or state.board.blades.is_empty() {
    <FirstSteps/>
  } else {
    <Tips/>
  }
  <TurbineImport/>
  <Lanes/>
}

view OpenSheet() {
  match navigation.sheet {
    some(:regroup(name)) => <RegroupDialog name={name}/>
    some(:match_spares) => <MatchDialog/>
    some(:blade(serial)) => <BladeDialog serial={serial}/>
    some(:new_blade) => <NewBladeDialog/>
    some(:turbine(name)) => <TurbineDialog name={name}/>
    some(:new_turbine) => <NewTurbineDialog/>
    some(:project) => <ProjectDialog/>
    none => {}
  }
}
