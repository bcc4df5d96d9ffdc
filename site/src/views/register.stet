// Every blade in one table, with a way in from a spreadsheet and a way back out.
import fields
import icons { Icon }
import uploads
import extra/data_table { DataTable, column }
import ../files
import ../navigation
import ../rules/blade_csv
import ../rules/blades { Name }
import ../state
import ../wording

data Row { serial: Name, model: Text, mass: Int, moment: Int, stage: Text, set: Text, hold: Text }
Row is fields.Fields

live rows = state.board.blades.map((serial, blade) => Row {
  serial,
  model: blade.model,
  mass: blade.balance.mass,
  moment: blade.balance.moment,
  stage: blade.stage.label,
  set: state.board.set_of(serial) else "Spare",
  hold: wording.holds(blade).join(" · "),
})

pub view Register() {
  live columns = [
    column("serial", "Serial"),
    column("model", "Model", filter: true),
    column("mass", "Mass, kg"),
    column("moment", "Moment, kg·m"),
    column("stage", "Stage", filter: true),
    column("set", "Set", filter: true),
    column("hold", "Hold"),
  ]
  live table = data_table.table(@rows, row => row.serial, @columns, default_sort: "serial")

  <DataTable table={@table} label="Blades" empty="No blades have been entered yet.">
    view cell(row, field) {
      match field {
        "serial" => <button class="link" on.click={navigation.open(:blade(row.serial))}>
          {row.serial}
        </button>
        "mass" => "{row.mass.with_commas()}"
        "moment" => "{row.moment.with_commas()}"
        else => "{@table.cell_text(row, field)}"
      }
    }
    view buttons() {
      <uploads.FileButton
        accept=".csv,.tsv,text/csv"
        multiple={false}
        on.files={for file in value { files.import_blades(file) }}
      >
        <Icon name={icons.upload}/>"Import CSV"
      </uploads.FileButton>
      <button on.click={files.export_blades()}><Icon name={icons.download}/>"Export CSV"</button>
    }
  </DataTable>
  <small class="muted">
    "A file to import needs the columns {wording.listed(blade_csv.columns.needed)}. A new serial is added as a spare at the port, with any hold that the file gives it. A blade that's already on the board gets the file's mass and moment, and its stage, set and hold columns are ignored."
  </small>
}
