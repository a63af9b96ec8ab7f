// How Basic pay adds up, when it's more than the hours that she worked.
import fields
import extra/data_table { column }
import ../form
import ../rules/basic_sum
import ../rules/words

data Row { when: Text, what: Text, amount: Text, note: Text }
Row is fields.Fields

const columns: List<data_table.Column> = [
  column("when", "Part", sortable: false, cell_class: "card-top"),
  column("what", "What", sortable: false, cell_class: "wrap"),
  column("amount", "Pay, unrounded", sortable: false, numeric: true),
  column("note", "Note", sortable: false, cell_class: "wrap"),
]

pub view BasicTable() {
  live rows = basic_sum.shown(form.sheet, form.report).map(step => Row {
    when: step.when,
    what: step.what,
    amount: words.worth(step.weight, form.sheet.basic_pay),
    note: if step.is_underpaid { "Appears underpaid" } else { "" },
  })

  live table = data_table.table(@rows, row => copy row.when, columns, is_paged: false)

  if not @rows.is_empty() {
    <section class="sheet basic-sum">
      <h2>"How Basic pay adds up"</h2>
      <data_table.Table table={@table} label="How Basic pay adds up">
        view cell(row, field) {
          <span class.danger={field == "note"}>{@table.cell_text(row, field)}</span>
        }
      </data_table.Table>
    </section>
  }
}
