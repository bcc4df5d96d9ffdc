// The dialog that proposes spares for all the short sets together, and the way in to it.
import fields
import extra/data_table { Query, column }
import widgets/dialog
import ../commands
import ../navigation
import ../rules/blades { Blade, Name }
import ../rules/board { Board }
import ../rules/match_search { Line, find_match }
import ../rules/matching { Match }
import ../rules/schedule
import ../state
import ../wording
import ./gauges { Gauges }

pub view MatchPrompt() {
  short = state.lanes.count(lane => lane.outlook is :short(_))

  if short == 0 { return }
  <section class="prompt" aria-label="Short sets">
    <p>
      <strong>"{short.with_noun("set is", "sets are")} short of blades."</strong>
      " The board has {state.spares.size.with_noun("spare", "spares")}."
    </p>
    <button class="primary" on.click={navigation.open(:match_spares)}>"Match spares"</button>
  </section>
}

pub view MatchDialog() {
  // The match doesn't follow the board, so another tab can't change it just as it's being applied.
  var board = state.board
  var left_out = List<Name>()
  live findings = find_match(@board, @left_out, state.today)
  live lines = match_search.lines(@findings.proposed, @left_out, state.today)
  live is_out_of_date = @board != state.board

  fn toggle(name: Name) {
    @board = state.board
    if @left_out.has(name) {
      @left_out.retain(other => other != name)
    } else {
      @left_out.push(name)
    }
  }

  <dialog.Dialog class="match" aria-label="Match spares" on.close={navigation.close()}>
    <div class="summary heading">
      <h2 autofocus tabindex="-1">"Match spares"</h2>
      <p role="status">{wording.match_count(@lines)}</p>
    </div>
    <div class="summary notes">
      <p>{wording.spares_remaining(schedule.spares(@findings.proposed.after))}</p>
      if not @findings.is_best {
        <p>"There were too many spares to try every match, so a better one may exist."</p>
      }
    </div>
    <p class="hint">"Untick a turbine to leave it out."</p>
    <Sets after={@findings.proposed.after} lines={@lines} on.toggle={toggle(value)}/>
    <div class="decision">
      if @is_out_of_date {
        <p class="alert warning" role="alert">
          <span>
            "The board has changed since this match was worked out, so it can't be applied."
          </span>
          <button on.click={@board = state.board}>"Work it out again"</button>
        </p>
      }
      <footer>
        <button on.click={navigation.close()}>"Close"</button>
        if not @findings.proposed.gifts.is_empty() {
          <button class="primary" disabled={@is_out_of_date} on.click={apply(@findings.proposed)}>
            "Apply and approve"
          </button>
        }
      </footer>
    </div>
  </dialog.Dialog>
}

fn apply(proposed: Match) {
  if commands.apply_match(proposed) { navigation.close() }
}

// What the table searches and filters by. The cells are drawn from the line at `position`.
data Row { position: Int, turbine: Text, serials: Text, result: Text }
Row is fields.Fields

// With more sets than this, the table can be searched and filtered.
const few_sets = 8

view Sets(after: Board, lines: List<Line>, on.toggle: Name) {
  var query = Query {}
  live rows = List.filled_by(lines.size, position => row_at(lines, position))
  live columns = [
    column("turbine", "Turbine", sortable: false),
    column("serials", "New blades", sortable: false, cell_class: "wrap"),
    column("spread", "Spread", has_data: false),
    column("result", "Forecast", sortable: false, filter: true, cell_class: "wrap"),
  ]

  // Every set is on the one page, so that nothing is applied from a page that wasn't seen.
  live table = data_table.table(
    @rows,
    row => row.turbine,
    @columns,
    Query { ..@query, page_size: max(1, lines.size) },
    on.query: @query = value,
  )

  if lines.size > few_sets or @query.is_filtered() {
    <div class="row find">
      <data_table.Search table={@table} label="Find a turbine or blade"/>
      <data_table.Filter table={@table} field="result"/>
    </div>
  }
  <data_table.Table table={@table} label="Short sets" empty="No set is short.">
    view cell(row, field) {
      line = lines.get(row.position) else return
      match field {
        "turbine" => <Choice line={line} on.toggle={on.toggle(line.turbine.name)}/>
        "serials" => <NewBlades line={line}/>
        "spread" => if line.stays_short is none {
          <Gauges
            blades={after.blades_of(line.turbine)}
            tolerance={after.tolerance_of(line.turbine)}
          />
        }
        else => <Forecast line={line}/>
      }
    }
  </data_table.Table>
}

fn row_at(lines: [Line], position: Size) -> Row {
  line = lines[position]
  Row {
    position,
    turbine: line.turbine.name,
    serials: line.new_blades.map(blade => blade.serial).join(" "),
    result: match line.outlook {
      :on_time(_) => "On time"
      :late(_) => "Late"
      else => "Stays short"
    },
  }
}

view Choice(line: Line, on.toggle) {
  turbine = line.turbine

  <label class="choice" data-set={turbine.name}>
    <input
      type="checkbox"
      aria-label="Include {turbine.name}"
      checked={line.stays_short is not some(:left_out)}
      on.change={on.toggle()}
    />
    <span>
      <strong>{turbine.name}</strong>
      <small>"Due {wording.day(turbine.install_on)} · {turbine.site}"</small>
    </span>
  </label>
}

view NewBlades(line: Line) {
  if line.new_blades.is_empty() { return }
  <ul class="new-blades">
    for blade in line.new_blades {
      <li>
        <span class="serial">{blade.serial}</span>
        for hold in wording.holds(blade) { " " <small class="warning">{hold}</small> }
        if wording.recall(blade, line.turbine.site) is some(mark) {
          " " <small class="primary">{mark}</small>
        }
      </li>
    }
  </ul>
}

view Forecast(line: Line) {
  <div class="forecast">
    if line.stays_short is some(reason) {
      <span class="badge" class.danger={reason != :left_out}>"Stays short"</span>
      " "
      <small>{wording.why_short(reason)}</small>
    } else {
      <span class="badge {wording.tone(line.outlook)}">{wording.outlook(line.outlook)}</span>
      if line.outlook is :on_time(days_to_spare) {
        " " <small>{wording.ready(days_to_spare)}</small>
      }
    }
  </div>
}
