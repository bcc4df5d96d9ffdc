// The turbines whose dates are at risk, each with the best regrouping that was found.
import icons { Icon }
import ../rules/schedule { Lane }
import ../rules/search { find_regroupings }
import ../navigation
import ../state
import ../wording

// Each card runs a search after every change, so only the most urgent get one.
const most_cards = 3

pub view Attention() {
  live at_risk = state.lanes.filter(lane => lane.is_at_risk())

  if @at_risk.is_empty() { return }
  <section class="attention" aria-label="Dates at risk">
    <ul>
      for lane in @at_risk[..min(most_cards, @at_risk.size)] key lane.turbine.name {
        <Card lane={lane}/>
      }
    </ul>
    if @at_risk.size > most_cards {
      <p class="muted">"And {@at_risk.size - most_cards} more, marked on the board below."</p>
    }
  </section>
}

view Card(lane: Lane) {
  live best = find_regroupings(state.board, lane.turbine, state.today).options.first()

  name = lane.turbine.name

  <li class="risk {wording.tone(lane.outlook)}-risk">
    <Icon name={if lane.outlook is :late(_) { icons.clock_alert } else { icons.triangle_alert }}/>
    <div>
      <h2>
        "{name} is due {wording.day(lane.turbine.install_on)}. "
        <span>{wording.trouble(lane)}</span>
      </h2>
      <p>
        if @best is some(option) {
          "Best option: {wording.swaps(option)} and {wording.hauling(option.extra_km())}. {wording.outcome(option, name, state.today)}."
        } else {
          "No short chain of swaps helps."
        }
      </p>
    </div>
    <button
      class.primary={@best is not none}
      aria-label="Review {name}"
      on.click={navigation.open(:regroup(name))}
    >
      "Review"
    </button>
  </li>
}
