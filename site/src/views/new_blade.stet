// The dialog for entering blades. It stays open, since they come by the shipload.
import widgets/dialog
import ../commands
import ../rules/blades { Balance, Mass, Moment, Stage, standard_serial }
import ../navigation
import ../state
import ./fields { BalanceFields, Choice, NameField, SetUpFirst, read_name }

pub view NewBladeDialog() {
  <dialog.Dialog class="record" aria-label="Add blades" on.close={navigation.close()}>
    <h2>"Add blades"</h2>
    <p class="muted about">
      "Each starts as a spare. Drag it to a turbine, or let the board find it a set."
    </p>
    if state.board.models.is_empty() {
      <SetUpFirst missing="a blade model"/>
    } else {
      <NewBladeForm/>
    }
  </dialog.Dialog>
}

view NewBladeForm() {
  var typed_serial = ""
  var typed_model: Text = state.board.models.keys().first() else ""
  var mass: Mass? = none
  var moment: Moment? = none
  var stage = Stage.port

  fn add() {
    serial = read_name(standard_serial(@typed_serial)) else return
    model = read_name(@typed_model) else return
    balance = Balance { mass: @mass else return, moment: @moment else return }
    place = @stage
    is_added = commands.save("{serial} is added.", board => {
      board.add_blade(serial, model, balance)
      board.move_to(serial, place)
    })

    if is_added { (@typed_serial, @mass, @moment) = ("", none, none) }
    Window.focus("serial")
  }

  <form class="pairs" on.submit={add()}>
    <NameField id="serial" autofocus label="Serial" text={edit @typed_serial}/>
    <Choice label="Model" names={state.board.models.keys()} chosen={edit @typed_model}/>
    <BalanceFields mass={edit @mass} moment={edit @moment}/>
    <label>
      "Stage"
      <select value={edit @stage}>
        for choice in Stage.all if not choice.has_left_yard() key choice {
          <option value={choice.name}>{choice.label}</option>
        }
      </select>
    </label>
    <footer>
      <button type="button" class="end" on.click={navigation.close()}>"Done"</button>
      <button class="primary">"Add"</button>
    </footer>
  </form>
}
