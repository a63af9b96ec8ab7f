// How Basic pay adds up, when it's more than the hours that she worked.
import extra/data_table { column }
import ../form
import ../rules/basic_sum { Step }
import ../rules/words

const columns: List<data_table.Column> = [
  column("what", "Step", sortable: false, cell_class: "wrap"),
  column("weight", "Pay, unrounded", sortable: false),
]

// A day has at most two steps, so they all fit.
const one_page = data_table.Query { page_size: 100 }

pub view BasicTable() {
  live steps = basic_sum.shown(form.sheet, form.report)
  live table = data_table.table(@steps, step => copy step.when, columns, query: one_page)

  if not @steps.is_empty() {
    <section class="sheet basic-sum">
      <h2>"How Basic pay adds up"</h2>
      <data_table.Table table={@table} label="How Basic pay adds up" cards={false}>
        view cell(step, field) { <Cell step={step} field={field}/> }
      </data_table.Table>
    </section>
  }
}

view Cell(step: Step, field: Str) {
  if field == "what" {
    <span class="step"><b>"{step.when}: "</b>{step.what}</span>
    if step.is_underpaid { <small class="danger">"Appears underpaid"</small> }
  } else {
    "{words.worth(step.weight, form.sheet.basic_pay)}"
  }
}
