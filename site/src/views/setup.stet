// The screen for each blade model's tolerance, and each site's road.
import icons { Icon }
import ../commands
import ../rules/blades { Name, Spread, Tolerance }
import ../rules/board { HaulDays, Kilometers, Route }
import ../rules/forecast { across_site_km, port_to_yard_days }
import ../state
import ./fields { NameField, read_name }
import ./plot { BalancePlot, Group }

pub view Setup() {
  <hgroup>
    <h2>"Blade models"</h2>
    <p>
      "The tolerance is the most that any two blades of a set may differ by. In the plots, a set is balanced when its three blades fit in its box."
    </p>
  </hgroup>
  <div class="models">
    for name, tolerance in state.board.models key name {
      <section class="card" aria-label={name}>
        <header><h3>{name}</h3><RemoveButton name={name} on.click={remove_model(name)}/></header>
        <ToleranceForm key={(tolerance.mass, tolerance.moment)} model={name} saved={tolerance}/>
        <ModelPlot model={name} tolerance={tolerance}/>
      </section>
    }
  </div>
  <section class="card new" aria-label="New model"><NewModelForm/></section>

  <hgroup>
    <h2>"Sites"</h2>
    <p>
      "Each road is measured from the storage yard. The port is taken to be {port_to_yard_days} days from the yard, and a site's towers {across_site_km} km apart."
    </p>
  </hgroup>
  for name, route in state.board.sites key name {
    <section class="card site" aria-label={name}>
      <h3>{name}</h3>
      <RouteForm key={(route.km, route.days)} site={name} saved={route}/>
      <RemoveButton name={name} on.click={remove_site(name)}/>
    </section>
  }
  <section class="card new" aria-label="New site"><NewSiteForm/></section>
}

fn remove_model(name: Name) {
  commands.save("{name} is removed.", board => board.remove_model(name))
}

fn remove_site(name: Name) {
  commands.save("{name} is removed.", board => board.remove_site(name))
}

view RemoveButton(name: Str, ...button) {
  <button class="ghost icon" aria-label="Remove {name}" data-tip="Remove" ...>
    <Icon name={icons.trash_2}/>
  </button>
}

view ModelPlot(model: Name, tolerance: Tolerance) {
  lanes = state.lanes.filter(lane => lane.turbine.model == model and not lane.blades.is_empty())
  spares = state.spares.filter(blade => blade.model == model)

  if lanes.is_empty() and spares.is_empty() {
    <p class="empty">"No blades of this model have been entered yet."</p>
  } else {
    <BalancePlot
      label="{model} blades by mass and moment"
      groups={lanes.map(lane => Group { name: lane.turbine.name, blades: lane.blades })}
      loose={spares}
      tolerance={tolerance}
    />
  }
}

view ToleranceFields(edit mass: Spread?, edit moment: Spread?) {
  <label>
    "Mass tolerance, kg" <input name="mass" required inputmode="numeric" value={edit @mass}/>
  </label>
  <label>
    "Moment tolerance, kg·m"
    <input name="moment" required inputmode="numeric" value={edit @moment}/>
  </label>
}

view ToleranceForm(model: Name, saved: Tolerance) {
  var mass: Spread? = saved.mass
  var moment: Spread? = saved.moment

  fn save() {
    (name, tolerance) = (model, Tolerance { mass: @mass else return, moment: @moment else return })
    commands.save(
      "The tolerance for {name} is saved.",
      board => board.set_tolerance(name, tolerance),
    )
  }

  <form class="fields" on.submit={save()}>
    <ToleranceFields mass={edit @mass} moment={edit @moment}/>
    <button aria-label="Save {model}" disabled={@mass == saved.mass and @moment == saved.moment}>
      "Save"
    </button>
  </form>
}

view NewModelForm() {
  var typed_name = ""
  var mass: Spread? = none
  var moment: Spread? = none

  fn add() {
    name = read_name(@typed_name) else return
    tolerance = Tolerance { mass: @mass else return, moment: @moment else return }
    if commands.save("{name} is added.", board => board.add_model(name, tolerance)) {
      (@typed_name, @mass, @moment) = ("", none, none)
    }
  }

  <form class="fields" on.submit={add()}>
    <NameField label="New model's name" text={edit @typed_name}/>
    <ToleranceFields mass={edit @mass} moment={edit @moment}/>
    <button>"Add model"</button>
  </form>
}

view RouteFields(edit km: Kilometers?, edit days: HaulDays?) {
  <label>"Distance, km" <input name="km" required inputmode="numeric" value={edit @km}/></label>
  <label>"Days to haul" <input name="days" required inputmode="numeric" value={edit @days}/></label>
}

view RouteForm(site: Name, saved: Route) {
  var km: Kilometers? = saved.km
  var days: HaulDays? = saved.days

  fn save() {
    (name, route) = (site, Route { km: @km else return, days: @days else return })
    commands.save("The road to {name} is saved.", board => board.set_route(name, route))
  }

  <form class="fields" on.submit={save()}>
    <RouteFields km={edit @km} days={edit @days}/>
    <button aria-label="Save {site}" disabled={@km == saved.km and @days == saved.days}>
      "Save"
    </button>
  </form>
}

view NewSiteForm() {
  var typed_name = ""
  var km: Kilometers? = none
  var days: HaulDays? = none

  fn add() {
    name = read_name(@typed_name) else return
    route = Route { km: @km else return, days: @days else return }
    if commands.save("{name} is added.", board => board.add_site(name, route)) {
      (@typed_name, @km, @days) = ("", none, none)
    }
  }

  <form class="fields" on.submit={add()}>
    <NameField label="New site's name" text={edit @typed_name}/>
    <RouteFields km={edit @km} days={edit @days}/>
    <button>"Add site"</button>
  </form>
}
