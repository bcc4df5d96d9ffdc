// The buttons at the top of every screen.
import icons { Icon }
import ../commands
import ../navigation
import ../state

pub view Toolbar() {
  <div class="row toolbar">
    <button
      class="ghost icon"
      aria-label="Undo"
      data-tip="Undo"
      disabled={not state.can_undo}
      on.click={commands.retrace(:undo)}
    >
      <Icon name={icons.undo_2}/>
    </button>
    <button
      class="ghost icon"
      aria-label="Redo"
      data-tip="Redo"
      disabled={not state.can_redo}
      on.click={commands.retrace(:redo)}
    >
      <Icon name={icons.redo_2}/>
    </button>
    <button aria-label="Add blade" on.click={navigation.open(:new_blade)}>
      <Icon name={icons.plus}/>"Blade"
    </button>
    <button aria-label="Add turbine" on.click={navigation.open(:new_turbine)}>
      <Icon name={icons.plus}/>"Turbine"
    </button>
    <button
      class="ghost icon"
      aria-label="Backups and new boards"
      data-tip="Backups and new boards"
      on.click={navigation.open(:project)}
    >
      <Icon name={icons.folder_open}/>
    </button>
  </div>
}
