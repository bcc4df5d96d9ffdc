// Getting started, and looking after the board as a whole.
import icons { Icon }
import uploads
import widgets/dialog
import ../files
import ../navigation
import ../rules/turbine_import
import ../state
import ../wording

pub view ProjectDialog() {
  <dialog.Dialog class="record" aria-label="Backups and new boards" on.close={navigation.close()}>
    <h2>"Backups and new boards"</h2>
    <p class="muted about">
      "The board is saved in this browser alone. Download a backup to keep it safe, or to pass it on."
    </p>
    <div class="pairs">
      <button on.click={files.download_backup()}>
        <Icon name={icons.download}/>"Download a backup"
      </button>
      <uploads.FileButton
        accept=".json"
        multiple={false}
        on.files={for file in value { files.restore_backup(file) }}
      >
        <Icon name={icons.upload}/>"Restore a backup"
      </uploads.FileButton>
      <button on.click={files.start_empty()}>
        <Icon name={icons.file}/>"Start an empty board"
      </button>
      <button on.click={files.start_sample()}><Icon name={icons.wind}/>"Load the sample"</button>
    </div>
    <footer><button class="end" on.click={navigation.close()}>"Close"</button></footer>
  </dialog.Dialog>
}

pub view Tips() {
  <p class="tips muted">
    <span>
      "Drag a blade to its next stage, or to another turbine. Click it to report damage or a delay."
    </span>
    if state.is_sample {
      <span>
        "This is a sample project. "
        <button class="link" on.click={files.start_empty()}>"Start your own"</button>
      </span>
    }
  </p>
}

pub view TurbineImport() {
  <div class="turbine-import">
    <uploads.FileButton
      class="small"
      accept=".csv,.tsv,text/csv"
      multiple={false}
      on.files={for file in value { files.import_turbines(file) }}
    >
      <Icon name={icons.upload}/>"Import turbines"
    </uploads.FileButton>
    <small class="muted">
      "From a CSV file with the columns {wording.listed(turbine_import.columns.needed)} "
      <span>"(like 2027-04-02)."</span>
    </small>
  </div>
}

pub view FirstSteps() {
  <ol class="steps">
    <Step
      is_done={not state.board.models.is_empty() and not state.board.sites.is_empty()}
      title="Set up a model and a site"
      on.click={navigation.show(:setup)}
    >
      "Give the balance tolerance, and the road from the yard."
    </Step>
    <Step
      is_done={not state.board.blades.is_empty()}
      title="Enter the blades"
      on.click={navigation.open(:new_blade)}
    >
      "Type each one's measurements, or import them under Blades."
    </Step>
    <Step
      is_done={not state.board.turbines.is_empty()}
      title="Add the turbines"
      on.click={navigation.open(:new_turbine)}
    >
      "Type each one, or import them below. The board then looks for matching blades."
    </Step>
  </ol>
}

view Step(is_done: Bool, title: Str, children: view(), ...button) {
  <li class="card" class.done={is_done}>
    <Icon name={if is_done { icons.circle_check } else { icons.circle }}/>
    <div>
      <button class="link" ...>{title}</button>
      <p class="muted">children()</p>
    </div>
  </li>
}
