// The dialog for one blade, which holds it, moves it or corrects its measurements.
import icons { Icon }
import time
import widgets/dialog
import ../commands
import ../rules/blades { Balance, Blade, Mass, Moment, Name, Stage }
import ../navigation
import ../state
import ../wording
import ./fields { BalanceFields }

pub view BladeDialog(serial: Name) {
  blade = state.board.blades.get(serial)

  <dialog.Dialog class="record" aria-label="Blade {serial}" on.close={navigation.close()}>
    <h2 tabindex="-1" autofocus>{serial}</h2>
    if blade is some(found) {
      <Details blade={found} set={state.board.set_of(serial)}/>
    } else {
      <p>"This blade is no longer on the board."</p>
    }
    <footer>
      if blade?.is_installed() == false {
        <button class="ghost danger" on.click={remove(serial)}>"Remove blade"</button>
      }
      <button class="end" on.click={navigation.close()}>"Close"</button>
    </footer>
  </dialog.Dialog>
}

view Details(blade: Blade, set: Name?) {
  <p class="muted about">
    "{blade.model} · {set.map(name => "Set for {name}") else "Spare"} · {blade.stage.label}"
  </p>
  if blade.is_installed() {
    <p>
      "It weighs {blade.balance.mass.with_commas()} kg, with a moment of {blade.balance.moment.with_commas()} kg·m."
    </p>
    <p class="alert">"It's installed, so it can't be changed or given to another set."</p>
  } else {
    <HoldSection blade={blade}/>
    <PlaceSection key={(set, blade.stage)} blade={blade} set={set}/>
    <BalanceSection key={(blade.balance.mass, blade.balance.moment)} blade={blade}/>
  }
}

fn remove(serial: Name) {
  if commands.remove_blade(serial) { navigation.close() }
}

view HoldSection(blade: Blade) {
  var until: time.Date? = none

  fn release_damage() {
    serial = blade.serial
    commands.save(
      "{serial} is no longer held for damage.",
      board => board.set_damaged(serial, false),
    )
  }

  fn release_delay() {
    serial = blade.serial
    commands.save("{serial} is no longer held for delay.", board => board.set_delay(serial, none))
  }

  <h3>"Hold"</h3>
  if blade.is_damaged() {
    <div class="alert held danger">
      <strong>{wording.damage}</strong>
      <button class="small" aria-label="Release the damage" on.click={release_damage()}>
        "Release"
      </button>
    </div>
  }
  if blade.delayed_until() is some(date) {
    <div class="alert held warning">
      <strong>{wording.delay(date)}</strong>
      <button class="small" aria-label="Release the delay" on.click={release_delay()}>
        "Release"
      </button>
    </div>
  }
  <form
    class="fields"
    on.submit={if @until is some(date) { commands.hold_for_delay(blade.serial, date) }}
  >
    <label>
      "Can travel from" <input type="date" required min="{state.today}" value={edit @until}/>
    </label>
    <button><Icon name={icons.clock_alert}/>"Hold for delay"</button>
    if not blade.is_damaged() {
      <button type="button" class="damage" on.click={commands.hold_for_damage(blade.serial)}>
        <Icon name={icons.triangle_alert}/>"Hold for damage"
      </button>
    }
  </form>
}

// This does what a drag does, for those who'd rather not drag.
view PlaceSection(blade: Blade, set: Name?) {
  var chosen_set: Name? = set
  var stage = blade.stage

  <h3>"Place"</h3>
  <form class="fields" on.submit={commands.place(blade.serial, @chosen_set, @stage)}>
    <label>
      "Set"
      <select value={edit @chosen_set}>
        <option value="">"Spares"</option>
        for lane in state.lanes if lane.turbine.model == blade.model key lane.turbine.name {
          <option value={lane.turbine.name}>"{lane.turbine.name} (has {lane.blades.size})"</option>
        }
      </select>
    </label>
    <label>
      "Stage"
      <select value={edit @stage}>
        for choice in Stage.all key choice { <option value={choice.name}>{choice.label}</option> }
      </select>
    </label>
    <button disabled={@chosen_set == set and @stage == blade.stage}>"Move"</button>
  </form>
}

view BalanceSection(blade: Blade) {
  var mass: Mass? = blade.balance.mass
  var moment: Moment? = blade.balance.moment

  fn save() {
    serial = blade.serial
    balance = Balance { mass: @mass else return, moment: @moment else return }
    commands.save(
      "The measurements of {serial} are saved.",
      board => board.remeasure(serial, balance),
    )
  }

  <h3>"Balance"</h3>
  <form class="fields" on.submit={save()}>
    <BalanceFields mass={edit @mass} moment={edit @moment}/>
    <button disabled={@mass == blade.balance.mass and @moment == blade.balance.moment}>
      "Save"
    </button>
  </form>
}
