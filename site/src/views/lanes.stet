// The board itself, with a lane for each turbine and a column for each stage of the journey.
import browser
import icons { Icon }
import extra/sortable
import ../commands
import ../rules/blades { Blade, Name, Stage }
import ../rules/schedule { Lane }
import ../navigation
import ../state
import ../wording
import ./gauges { Gauges }

// Each cell is a list to drag between. They're numbered along each lane in turn, spares last.
live cells = (state.lanes.map(lane => lane.blades) + [state.spares]).flat_map(blades => {
  Stage.all.map(stage => blades.filter(blade => blade.stage == stage))
})

live dragging =
  sortable.board(@cells, blade => blade.serial, blade => blade.serial, on.move: drop(value))

// Whether a blade is being dragged outside the cells, where sortable would choose the nearest one.
var is_outside = false

fn follow(event: browser.PointerEvent) {
  if not @dragging.is_pressed or @dragging.holding is none { return }
  under = document.element_from_point(event.client_x, event.client_y)
  @is_outside = under?.closest(".cell") is none
}

// These capture each event, so that they hear of a release before sortable drops the blade.
fn watch_pointer() {
  window.on_pointermove(event => follow(event), capture: true)
  window.on_pointerup(event => follow(event), capture: true)
}

// The next move may be by the keys.
task forget_drag {
  run while @dragging.holding is none

  @is_outside = false
}

fn drop(move: sortable.Move<Name>) {
  if @is_outside or move.to.list == move.from.list { return }
  set = state.lanes.get(move.to.list / Stage.all.size)?.turbine.name
  commands.place(move.id, set, Stage.all[move.to.list % Stage.all.size])
}

pub view Lanes() {
  <section
    class="lanes"
    aria-label="Blade sets"
    class.outside={@is_outside}
    on.mount={watch_pointer()}
  >
    <div class="stage-headings" aria-hidden="true">
      <div>"Turbine and set"</div>
      for stage in Stage.all key stage {
        <div class="stage-heading">
          <Icon name={stage_icon(stage)}/>
          {stage.label}
          <span class="count">{state.board.blades.count((_, blade) => blade.stage == stage)}</span>
        </div>
      }
    </div>
    for row, lane in state.lanes key lane.turbine.name {
      <div class="lane {wording.tone(lane.outlook)}-lane" data-lane={lane.turbine.name}>
        <LaneHead lane={lane}/>
        <Cells row={row} owner={lane.turbine.name} site={lane.turbine.site}/>
      </div>
    }
    <div class="lane spares" data-lane="Spares">
      <div class="lane-head">
        <h3>"Spares"</h3>
        <small>"Blades that aren't in any set."</small>
      </div>
      <Cells row={state.lanes.size} owner="Spares" site={none}/>
    </div>
  </section>
}

table stage_icon(stage: Stage) -> icons.Drawing {
  :port      => icons.ship
  :yard      => icons.warehouse
  :road      => icons.truck
  :tower     => icons.construction
  :installed => icons.wind
}

view LaneHead(lane: Lane) {
  turbine = lane.turbine

  <div class="lane-head">
    <div class="title">
      <h3>
        <button
          class="plain"
          aria-label="Open turbine {turbine.name}"
          on.click={navigation.open(:turbine(turbine.name))}
        >
          {turbine.name}
        </button>
      </h3>
      <time datetime="{turbine.install_on}">{wording.day(turbine.install_on)}</time>
      <OutlookBadge lane={lane}/>
    </div>
    <small>"{turbine.site} · {turbine.model}"</small>
    <div class="balance">
      <Gauges blades={lane.blades} tolerance={lane.tolerance}/>
      if turbine.is_approved {
        <span class="approval"><Icon name={icons.badge_check}/>"Approved"</span>
      } else if lane.can_be_approved() {
        <button
          class="small"
          aria-label="Approve {turbine.name}"
          on.click={commands.approve(turbine.name)}
        >
          "Approve"
        </button>
      }
    </div>
  </div>
}

view OutlookBadge(lane: Lane) {
  (name, words, tone) =
    (lane.turbine.name, wording.outlook(lane.outlook), wording.tone(lane.outlook))

  if lane.is_at_risk() {
    <button
      class="badge outlook {tone}"
      aria-label="{words}: regroup {name}"
      data-tip="Look for swaps"
      on.click={navigation.open(:regroup(name))}
    >
      {words}<Icon name={icons.chevron_right}/>
    </button>
  } else {
    <span class="badge outlook {tone}">{words}</span>
  }
}

view Cells(row: Size, owner: Str, site: Text?) {
  for stage in Stage.all key stage {
    <div class="cell" data-stage={stage.name}>
      <span class="cell-label" aria-hidden="true">{stage.label}</span>
      <sortable.Column
        board={@dragging}
        index={row * Stage.all.size + Int(stage)}
        label="{owner}, {stage.label}"
      >
        view row(blade) { <BladeCard blade={blade} site={site}/> }
      </sortable.Column>
    </div>
  }
}

// `site` is where the blade is wanted, which is nowhere for a spare.
view BladeCard(blade: Blade, site: Text?) {
  <div
    class="blade"
    data-blade={blade.serial}
    role="button"
    tabindex="0"
    aria-label="Open {blade.serial}"
    on.click={navigation.open(:blade(blade.serial))}
    on.keydown.enter.prevent={navigation.open(:blade(blade.serial))}
    on.keydown.space.prevent={navigation.open(:blade(blade.serial))}
    class.damaged={blade.is_damaged()}
    class.held={blade.hold is not none}
  >
    <strong class="serial">{blade.serial}</strong>
    <span class="mass">"{blade.balance.mass.with_commas()} kg"</span>
    for hold in wording.holds(blade) { <span class="flag">{hold}</span> }
    if wording.recall(blade, site) is some(mark) { <span class="flag recall">{mark}</span> }
  </div>
}
