// The dialogs that add a turbine, and change its site or its date.
import time
import widgets/dialog
import ../commands
import ../navigation
import ../rules/blades { Name }
import ../rules/board { Turbine }
import ../state
import ./fields { Choice, NameField, SetUpFirst, read_name }

pub view NewTurbineDialog() {
  <dialog.Dialog class="record" aria-label="Add a turbine" on.close={navigation.close()}>
    <h2>"Add a turbine"</h2>
    <p class="muted about">
      "Then drag three blades to it, or let the board find three that match."
    </p>
    if state.board.models.is_empty() or state.board.sites.is_empty() {
      <SetUpFirst missing="a blade model and a site"/>
    } else {
      <NewTurbineForm/>
    }
  </dialog.Dialog>
}

view NewTurbineForm() {
  var typed_name = ""
  var chosen_model: Text = state.board.models.keys().first() else ""
  var chosen_site: Text = state.board.sites.keys().first() else ""
  var date: time.Date? = none

  fn add() {
    name = read_name(@typed_name) else return
    (model, site) = (read_name(@chosen_model) else return, read_name(@chosen_site) else return)
    install_on = @date else return
    if commands.save(
      "{name} is added.",
      board => board.add_turbine(name, model, site, install_on),
    ) {
      navigation.close()
    }
  }

  <form class="pairs" on.submit={add()}>
    <NameField autofocus label="Name" text={edit @typed_name}/>
    <Choice label="Blade model" names={state.board.models.keys()} chosen={edit @chosen_model}/>
    <PlanFields site={edit @chosen_site} date={edit @date}/>
    <footer>
      <button type="button" class="end" on.click={navigation.close()}>"Cancel"</button>
      <button class="primary">"Add"</button>
    </footer>
  </form>
}

view PlanFields(edit site: Text, edit date: time.Date?) {
  <Choice label="Site" names={state.board.sites.keys()} chosen={edit @site}/>
  <label>"Installation date" <input type="date" required value={edit @date}/></label>
}

pub view TurbineDialog(name: Name) {
  <dialog.Dialog class="record" aria-label="Turbine {name}" on.close={navigation.close()}>
    <h2>{name}</h2>
    if state.board.turbines.get(name) is some(turbine) {
      <p class="muted about">"It takes three {turbine.model} blades."</p>
      <TurbineForm key={(turbine.site, turbine.install_on)} turbine={turbine}/>
    } else {
      <p>"This turbine is no longer on the board."</p>
    }
  </dialog.Dialog>
}

view TurbineForm(turbine: Turbine) {
  var chosen_site: Text = turbine.site
  var date: time.Date? = turbine.install_on

  fn save() {
    (name, site, install_on) =
      (turbine.name, read_name(@chosen_site) else return, @date else return)
    if commands.save("{name} is saved.", board => board.reschedule(name, site, install_on)) {
      navigation.close()
    }
  }

  fn remove() {
    name = turbine.name
    done = "{name} is removed, and any blades that it had are spares."
    if commands.save(done, board => board.remove_turbine(name)) { navigation.close() }
  }

  <form class="pairs" on.submit={save()}>
    <PlanFields site={edit @chosen_site} date={edit @date}/>
    <footer>
      <button type="button" class="ghost danger" on.click={remove()}>"Remove turbine"</button>
      <button type="button" class="end" on.click={navigation.close()}>"Cancel"</button>
      <button class="primary">"Save"</button>
    </footer>
  </form>
}
