// A board that keeps wind turbine blades in balanced sets of three on their way to the towers.
import icons { Icon }
import widgets/dialog
import widgets/shortcuts
import widgets/toasts
import widgets/tooltips
import ./sheets
import ./state
import ./views/attention { Attention }
import ./views/regroup { RegroupDialog }
import ./views/blade { BladeDialog }
import ./views/new_blade { NewBladeDialog }
import ./views/lanes { Lanes }
import ./views/toolbar { Toolbar }

type Shortcut = undo | redo

const keys = [
  shortcuts.Command { id: Shortcut.undo, label: "Undo", keys: "mod+z" },
  shortcuts.Command { id: Shortcut.redo, label: "Redo", keys: "mod+shift+z" },
]

view Page() {
  var listener = shortcuts.Listener()

  <div
    class="shell"
    on.keydown={if @listener.press(event, keys) is some(shortcut) { run(shortcut) }}
  >
    <header>
      <h1 class="brand"><Icon name={icons.fan}/>"Blade Set Board"</h1>
      <Toolbar/>
    </header>
    <main>
      <Attention/>
      <Lanes/>
    </main>
    <OpenSheet/>
    <dialog.ConfirmDialog/>
    <toasts.ToastList/>
    <tooltips.Tooltips/>
  </div>
}

view OpenSheet() {
  match sheets.current {
    some(:regroup(name)) => <RegroupDialog name={name}/>
    some(:blade(serial)) => <BladeDialog serial={serial}/>
    some(:new_blade) => <NewBladeDialog/>
    none => {}
  }
}

fn run(shortcut: Shortcut) {
  match shortcut {
    :undo => state.undo_change()
    :redo => state.redo_change()
  }
}
