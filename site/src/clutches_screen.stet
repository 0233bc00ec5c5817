// Every clutch that the user may see, in a table.
import fields
import icons { Icon }
import locale
import time
import extra/data_table { DataTable }
import ../../share/fates { Tally }
import ../../share/money { Stage }
import ../../src/account
import ../../src/clutches { Summary }
import ./bill_card { StageBadge }
import ./bills_screen { stage_column }
import ./layout { Shell }
import ./owners { owner_label }
import ./progress { schedule_of }

data Row {
  id: Text,
  label: Text,
  owner: Text,
  bird: Text,
  stage: Stage,
  due: time.Date,
  eggs: Int,
  tally: Tally,
}

Row is fields.Fields

fn Row.new(clutch: Summary) -> Row {
  Row {
    id: clutch.id,
    label: clutch.label,
    owner: owner_label(clutch.owner),
    bird: clutch.bird.label,
    stage: clutch.stage,
    due: schedule_of(clutch).date_of(:hatch),
    eggs: clutch.fates.size,
    tally: Tally(clutch.fates),
  }
}

view ClutchesScreen() at "/clutches" in Shell {
  live listed = await Server.clutches.list()
  live is_keeper = await Server.account.is_keeper()
  live columns = [
    data_table.column("label", "Clutch", cell_class: "wrap"),
    data_table.column("owner", "Owner", filter: true, cell_class: "wrap"),
    data_table.column("bird", "Bird", filter: true),
    stage_column(Stage.all),
    data_table.column("due", "Due"),
    data_table.column("eggs", "Eggs"),
    data_table.column("tally.developing", "Developing"),
    data_table.column("tally.infertile", "Infertile", cell_class: "wide-only"),
    data_table.column("tally.lost", "Lost", cell_class: "wide-only"),
    data_table.column("tally.hatched", "Hatched"),
  ]
  live rows = @listed.map(clutch => Row(clutch))
  live table = data_table.table(@rows, row => row.id, @columns, default_sort: "-due")

  <title>"Clutches"</title>
  <header>
    <h1>"Clutches"</h1>
    if @is_keeper {
      <a class="button primary" href="/set-eggs"><Icon name={icons.plus}/>"Set eggs"</a>
    }
  </header>
  <DataTable table={@table} label="Clutches" empty="No eggs have been set yet.">
    view cell(row, field) {
      match field {
        "label" => <a class="row-link" href="/clutches/{row.id}">{row.label}</a>
        "stage" => <StageBadge stage={row.stage}/>
        "due" => "{locale.date(row.due)}"
        else => "{@table.cell_text(row, field)}"
      }
    }
  </DataTable>
}
