// The dialog that offers ways to mend a set, and shows what each would do before it's applied.
import icons { Icon }
import widgets/dialog
import ../commands
import ../rules/blades { Name }
import ../rules/board { Board }
import ../rules/chains { longest_chain }
import ../rules/proposal { Effect, Haul, Proposal }
import ../rules/schedule { Lane }
import ../rules/search { Findings, find_regroupings }
import ../navigation
import ../state
import ../wording
import ./plot { BalancePlot, Group }

pub view RegroupDialog(name: Name) {
  <dialog.Dialog class="regroup" aria-label="Regroup for {name}" on.close={navigation.close()}>
    <h2>"Regroup for {name}"</h2>
    if state.lane_of(name) is some(lane) and lane.is_at_risk() {
      <Options lane={lane}/>
    } else {
      <p>"{name} no longer needs regrouping."</p>
      <footer><button on.click={navigation.close()}>"Close"</button></footer>
    }
  </dialog.Dialog>
}

view Options(lane: Lane) {
  var chosen = 0
  live findings = find_regroupings(state.board, lane.turbine, state.today)

  <p class="muted cause">
    "Due {wording.day(lane.turbine.install_on)} at {lane.turbine.site}. {wording.trouble(lane)}"
  </p>
  if @findings.options.is_empty() {
    <NoOptions lane={lane} longest_tried={@findings.longest_tried}/>
    return
  }

  // Another tab's change can leave fewer options than there were.
  shown = min(@chosen, @findings.options.size - 1)

  <div class="options" role="group" aria-label="Options">
    for index in 0..@findings.options.size {
      <button class="plain option" aria-pressed={index == shown} on.click={@chosen = index}>
        <Card index={index} options={@findings.options} name={lane.turbine.name}/>
      </button>
    }
  </div>
  <Details option={@findings.options[shown]}/>
  <Decision key={shown} option={@findings.options[shown]} longest_tried={@findings.longest_tried}/>
}

// Cards that would read alike each add the swaps that they don't all make.
view Card(index: Size, options: [Proposal], name: Name) {
  option = options.get(index) else return
  summary = wording.summary(option, name, state.today)
  alike = options.filter(other => wording.summary(other, name, state.today) == summary)
  unshared = option.swaps.filter(swap => not alike.all(other => other.swaps.has(swap)))

  <small>
    if index == 0 { "Least disruptive" } else { "Option {index + 1}" }
    " · {summary.takes}"
  </small>
  <strong>{summary.effort}</strong>
  <span class.danger={not option.left_incomplete.is_empty()}>{summary.outcome}</span>
  if not unshared.is_empty() { <span>{wording.moves(unshared)}</span> }
}

view NoOptions(lane: Lane, longest_tried: Int) {
  <p class="alert">
    "No chain of up to {longest_tried.with_noun("swap", "swaps")} helps."
    <CutShort longest_tried={longest_tried}/>
    " No trade of whole sets helps."
    " You could add a matching {lane.turbine.model} blade, release a hold, or move the date."
  </p>
  <footer><button on.click={navigation.close()}>"Close"</button></footer>
}

view CutShort(longest_tried: Int) {
  if longest_tried < longest_chain { " There were too many longer ones to try them all." }
}

view Details(option: Proposal) {
  <div class="details">
    <section>
      <h3>"The chain"</h3>
      <ol class="chain">
        for haul in option.hauls() key haul.blade.serial { <Link haul={haul}/> }
      </ol>
      <p class="total">"Extra hauling" <strong>"{option.extra_km().with_commas()} km"</strong></p>
      <h3>"Installation dates"</h3>
      <ul class="dates">
        for effect in option.effects(state.today) key effect.turbine.name {
          <DateRow effect={effect}/>
        }
      </ul>
    </section>
    <section>
      <h3>"The balance afterward"</h3>
      <Balance option={option}/>
      <small class="muted">
        "Each box is the tolerance. Dashed lines are the sets as they are now."
      </small>
    </section>
  </div>
}

view Balance(option: Proposal) {
  turbines = option.effects(state.today).map(effect => effect.turbine)
  first = turbines.first() else return

  <BalancePlot
    label="The regrouped sets by mass and moment"
    groups={turbines.map(turbine => group_on(option.after, turbine.name))}
    loose={option.hauls().filter(haul => haul.to is none).map(haul => haul.blade)}
    tolerance={option.after.tolerance_of(first)}
    former={turbines.map(turbine => group_on(option.before, turbine.name))}
    named={option.swaps.map(swap => swap.serial)}
  />
}

fn group_on(board: Board, name: Name) -> Group {
  turbine = board.turbines.get(name) else panic("a swap adds no turbine")
  Group { name, blades: board.blades_of(turbine) }
}

view Link(haul: Haul) {
  <li class.set-aside={haul.to is none}>
    <div>
      <div class="move">
        <strong>{haul.blade.serial}</strong>
        <span>"{haul.from?.name else "Spares"} → {haul.to?.name else "Spares"}"</span>
      </div>
      <small>{wording.journey(haul)}</small>
    </div>
    <span class="km" class.muted={haul.extra_km == 0}>"+{haul.extra_km.with_commas()} km"</span>
  </li>
}

view DateRow(effect: Effect) {
  <li>
    <span class="when">
      <strong>{effect.turbine.name}</strong> " {wording.day(effect.turbine.install_on)}"
    </span>
    <small>{wording.change(effect)}</small>
    <span class="badge {wording.tone(effect.now.outlook)}" class.rescued={effect.is_rescue()}>
      if effect.is_rescue() {
        <Icon name={icons.check}/>"Rescued"
      } else {
        {wording.outlook(effect.now.outlook)}
      }
    </span>
    // A blocked set's outlook has no days in it, so a delay to one needs a badge of its own.
    if effect.is_delay() and effect.now.outlook.is_blocked() {
      <span class="badge warning">{wording.late(effect.now.days_behind)}</span>
    }
  </li>
}

view Decision(option: Proposal, longest_tried: Int) {
  // The tick is for these sets by name, so it doesn't carry over if the option changes under it.
  var accepted_losses = List<Name>()

  is_accepted = @accepted_losses == option.left_incomplete or option.left_incomplete.is_empty()

  <div class="decision">
    if not option.left_incomplete.is_empty() {
      <label class="alert danger consent">
        <input
          type="checkbox"
          checked={is_accepted}
          on.change={@accepted_losses = if checked { option.left_incomplete } else { [] }}
        />
        "I accept that this leaves {wording.listed(option.left_incomplete)} incomplete."
      </label>
    }
    <footer>
      <small class="muted">
        "Searched chains of up to {longest_tried.with_noun("swap", "swaps")}."
        <CutShort longest_tried={longest_tried}/>
        " Every trade of whole sets was tried."
      </small>
      <button on.click={navigation.close()}>"Not now"</button>
      <button class="primary" disabled={not is_accepted} on.click={apply(option)}>
        "Apply and approve"
      </button>
    </footer>
  </div>
}

fn apply(option: Proposal) {
  navigation.close()
  commands.regroup(option)
}
