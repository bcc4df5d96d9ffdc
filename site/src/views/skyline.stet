// The project at a glance: every turbine in the order that it's due, with its three blades.
import ../navigation
import ../rules/blades { Blade }
import ../rules/board { set_size }
import ../rules/schedule { Lane }
import ../state
import ../wording

pub view Skyline() {
  <section class="skyline" aria-label="Installation dates">
    <svg class="hills" viewBox="0 0 1200 100" preserveAspectRatio="none" aria-hidden="true">
      <path class="far" d="M0 34C140 4 260 8 400 30S660 44 800 18S1080 2 1200 26V100H0Z"/>
      <path class="near" d="M0 52C200 40 380 46 560 50S960 38 1200 46V100H0Z"/>
    </svg>
    <Summary/>
    <ol>
      for lane in state.lanes key lane.turbine.name { <li><Tower lane={lane}/></li> }
    </ol>
  </section>
}

view Summary() {
  installed = state.lanes.count(lane => lane.outlook == :installed)
  to_come = state.lanes.size - installed
  at_risk = state.lanes.count(lane => lane.is_at_risk())
  held = state.board.blades.count((_, blade) => blade.hold is not none)

  <div class="summary">
    <small>"Today is {wording.day(state.today)}"</small>
    <h2>
      if state.lanes.is_empty() {
        "No turbines yet"
      } else if to_come == 0 {
        "Every rotor is up"
      } else if at_risk == 0 {
        "Every date is on track"
      } else {
        "{at_risk} of {to_come.with_noun("date", "dates")} at risk"
      }
    </h2>
    <p>
      "{installed.with_noun("turbine", "turbines")} installed · {held.with_noun("blade", "blades")} on hold"
    </p>
  </div>
}

view Tower(lane: Lane) {
  (name, date) = (lane.turbine.name, wording.day(lane.turbine.install_on))

  <button
    class="plain tower {wording.tone(lane.outlook)}-tower"
    data-tower={name}
    aria-label="{name}, {date}: {wording.outlook(lane.outlook)}"
    data-tip={wording.outlook(lane.outlook)}
    on.click={navigation.open(if lane.is_at_risk() { :regroup(name) } else { :turbine(name) })}
  >
    <svg viewBox="-48 -48 96 130" aria-hidden="true">
      <path class="mast" d="M-1.6 0H1.6L3.6 82H-3.6Z"/>
      <g class="rotor" class.turning={lane.outlook == :installed}>
        for slot in 0..set_size {
          <path
            class={look_of(lane.blades.get(slot))}
            transform="rotate({120 * slot})"
            d="M-1.8 -3C-3.4 -14 -2.2 -33 0 -46C2.6 -36 8.4 -17 5.4 -9L1.8 -3Z"
          />
        }
        <circle r="4"/>
      </g>
    </svg>
    <span class="plate"><strong>{name}</strong>" {date}"</span>
  </button>
}

fn look_of(slot: Blade?) -> Literal {
  blade = slot else return "missing"
  match blade.hold {
    some(:damaged) => "damaged"
    some(:delayed(_)) => "delayed"
    some(:damaged_and_delayed(_)) => "damaged delayed"
    none => if blade.is_installed() { "fitted" } else { "coming" }
  }
}
