// The finished clutches' bills: a neighbor's own, or everyone's for a keeper.
import fields
import locale
import time
import extra/data_table { DataTable }
import ../../share/money { Stage, Usd }
import ../../src/account
import ../../src/clutches { Summary }
import ./bill_card { StageBadge }
import ./clock { day_of }
import ./layout { Shell }
import ./owners { owner_label }
import ./wording { dollars }

data Row {
  id: Text,
  label: Text,
  owner: Text,
  finished: time.Date,
  stage: Stage,
  waived: Usd,
  total: Usd,
}

Row is fields.Fields

fn Row.new(clutch: Summary) -> Row {
  Summary { id, label, owner, stage, bill, .. } = clutch
  finished = day_of(clutch.last_checked else clutch.set_at)
  Row {
    id,
    label,
    owner: owner_label(owner),
    finished,
    stage,
    waived: bill.waived_fees(),
    total: bill.total(),
  }
}

pub fn stage_column(stages: [Stage]) -> data_table.Column {
  options = stages.map(stage => data_table.FilterOption { value: stage.name, label: stage.label })
  data_table.column("stage", "Stage", options: options, cell_class: "card-top")
}

view BillsScreen() at "/bills" in Shell {
  live listed = await Server.clutches.list()
  live is_keeper = await Server.account.is_keeper()
  live rows = @listed.filter(clutch => clutch.stage is not :incubating).map(clutch => Row(clutch))
  live columns = [
    data_table.column("label", "Clutch", cell_class: "wrap"),
    data_table.column(
      "owner",
      "Owner",
      filter: @is_keeper,
      hidden: not @is_keeper,
      cell_class: "wrap",
    ),
    data_table.column("finished", "Finished"),
    stage_column([:billed, :accepted, :paid]),
    data_table.column("waived", "Waived"),
    data_table.column("total", "Total"),
  ]
  live table = data_table.table(@rows, row => row.id, @columns, default_sort: "-finished")

  <title>"Bills"</title>
  <header>
    <h1>"Bills"</h1>
    if @is_keeper { <a class="button" href="/prices">"Change prices"</a> }
  </header>
  <Totals rows={@rows}/>
  <DataTable
    table={@table}
    label="Bills"
    empty="A clutch's bill appears here when its hatch is over."
  >
    view cell(row, field) {
      match field {
        "label" => <a class="row-link" href="/clutches/{row.id}">{row.label}</a>
        "finished" => "{locale.date(row.finished)}"
        "stage" => <StageBadge stage={row.stage}/>
        "waived" => "{dollars(row.waived)}"
        "total" => <strong>{dollars(row.total)}</strong>
        else => "{@table.cell_text(row, field)}"
      }
    }
  </DataTable>
}

view Totals(rows: List<Row>) {
  <dl class="stats">
    <div><dt>"Not yet accepted"</dt><dd>{total_at(rows, :billed)}</dd></div>
    <div><dt>"To pay"</dt><dd>{total_at(rows, :accepted)}</dd></div>
    <div><dt>"Paid"</dt><dd>{total_at(rows, :paid)}</dd></div>
    <div><dt>"Waived"</dt><dd>{dollars(rows.sum(row => row.waived))}</dd></div>
  </dl>
}

fn total_at(rows: [Row], stage: Stage) -> Text {
  dollars(rows.filter(row => row.stage == stage).sum(row => row.total))
}
