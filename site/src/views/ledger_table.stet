// The working behind the claim: every stretch, with its premiums.
import browser
import icons { Icon }
import extra/data_table { column }
import ../form
import ../rules/clock
import ../rules/ledger { Row }
import ../rules/words
import ./basic_table { BasicTable }
import ./unbroken { Unbroken }

const columns: List<data_table.Column> = [
  column("start", "When", cell_class: "card-top", searchable: false),
  column("minutes", "Length", searchable: false),
  column("kind", "Day", filter: true, hidden: true),
  column("working", "Premiums", cell_class: "wrap"),
  column("factor", "Rate", searchable: false),
  column("pay.ten_thousandths", "Pay, unrounded", searchable: false),
  column("note", "Note", filter: true, cell_class: "wrap"),
]

pub view Ledger() {
  live rows = ledger.rows(form.sheet, form.report)
  live table = data_table.table(@rows, row => copy row.start, columns, default_sort: "start")

  fn download() {
    name = "stretches-{clock.date_of(form.sheet.period.first)}.csv"
    Files.download(File([ledger.as_csv(@rows)], name))
  }

  <BasicTable/>
  <section class="sheet">
    <div class="row">
      <hgroup>
        <h2>"Every stretch"</h2>
        <p>"Each minute that you worked is in exactly one of these, with all its premiums."</p>
      </hgroup>
      <button class="end" disabled={@rows.is_empty()} on.click={download()}>
        <Icon name={icons.download}/>"Download all as CSV"
      </button>
    </div>
    <data_table.Toolbar table={@table}/>
    <data_table.Table
      table={@table}
      label="Stretches"
      empty="There are none until you enter a shift."
    >
      view cell(row, field) { <Cell row={row} field={field}/> }
    </data_table.Table>
    <data_table.Footer table={@table}/>
  </section>
}

view Cell(row: Row, field: Str) {
  match field {
    "start" => <span><Unbroken text={words.dated_spans([row.span])}/></span>
    "minutes" => "{words.duration(row.minutes)}"
    "kind" => "{row.kind}"
    "working" => "{row.working}"
    "factor" => "{words.factor(row.factor)}"
    "note" => <span class="danger"><Unbroken text={row.note}/></span>
    else => "{words.unrounded(row.pay)}"
  }
}
