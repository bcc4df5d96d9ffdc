// The turbines whose dates are at risk, each with the best regrouping that was found.
import icons { Icon }
import ../rules/schedule { Lane }
import ../rules/search { find_regroupings }
import ../navigation
import ../state
import ../wording

// Each card runs a search after every change, so only the most urgent get one.
const most_cards = 3

pub view Attention() {
  live at_risk = state.lanes.filter(lane => lane.is_at_risk())

  if @at_risk.is_empty() { return }
  <section class="attention" aria-label="Dates at risk">
    <ul>
      for lane in @at_risk[..min(most_cards, @at_risk.size)] key lane.turbine.name {
        <Card lane={lane}/>
      }
    </ul>
    if @at_risk.size > most_cards {
      <p class="muted">"And {@at_risk.size - most_cards} more, marked on the board below."</p>
    }
  </section>
}

view Card(lane: Lane) {
  live best = find_regroupings(state.board, lane.turbine, state.today).options.first()

  (name, date) = (lane.turbine.name, wording.day(lane.turbine.install_on))
  names = state.board.turbines.keys() + lane.turbine.serials
  phrases = names.map(it => Text(it)).filter(it => it.has(' ')) + [date]

  <li class="risk {wording.tone(lane.outlook)}-risk">
    <Icon name={if lane.outlook is :late(_) { icons.clock_alert } else { icons.triangle_alert }}/>
    <div>
      <h2>
        <span><Unbroken sentence="{name} is due {date}." phrases={phrases}/></span>
        " "
        <span><Unbroken sentence={wording.trouble(lane)} phrases={phrases}/></span>
      </h2>
      <p>
        if @best is some(option) {
          "Best option: {wording.swaps(option)} and {wording.hauling(option.extra_km())}. "
          <Unbroken sentence="{wording.outcome(option, name, state.today)}." phrases={phrases}/>
        } else {
          "No short chain of swaps helps."
        }
      </p>
    </div>
    <button
      class.primary={@best is not none}
      aria-label="Review {name}"
      on.click={navigation.open(:regroup(name))}
    >
      "Review"
    </button>
  </li>
}

// A line can't end inside one of these phrases, or at a word's hyphen, unless that's wider than the
// card by itself.
view Unbroken(sentence: Str, phrases: [Text]) {
  for index, piece in wording.pieces(sentence, phrases) key index {
    if index > 0 { " " }
    <span class="whole">{piece}</span>
  }
}
