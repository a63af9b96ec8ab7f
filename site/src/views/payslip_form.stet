// The payslip's totals, beside what the shifts should have paid.
import fields
import extra/data_table { column }
import ../form
import ../rules/lines { Line }
import ../rules/money { Amount }
import ../rules/pay_rules { PayRules }
import ../rules/payslip { Comparison, PaidMinutes }
import ../rules/salary
import ../rules/typed
import ../rules/words
import ./field { Field }
import ./left_out { LeftOut }
import ./unbroken { Unbroken }

const deduction_label = "Less absences and lateness"

data Row { line: Line }
Row is fields.Fields

const columns: List<data_table.Column> = [
  column("line", "Line", sortable: false, cell_class: "wrap card-top"),
  figure("paid_hours", "Hours on payslip"),
  figure("paid", "Amount on payslip"),
  figure("due_hours", "Hours due"),
  figure("due", "Amount due"),
  figure("difference", "Difference"),
]

fn figure(field: Str, label: Str) -> data_table.Column {
  column(field, label, numeric: true, has_data: false)
}

pub view PayslipForm() {
  live table = data_table.table(Line.all.map(line => Row { line }), row => row.line.name, columns)

  <section class="sheet">
    <hgroup>
      <h2>"What the payslip says"</h2>
      <p>
        "Copy each line's earnings, before deductions. Enter 0 for a line that it doesn't have, and leave a figure blank to skip it."
      </p>
    </hgroup>
    <data_table.Table table={@table} label="Payslip" class="payslip">
      view cell(row, field) {
        <Cell row={form.report.rows[Int(row.line)]} field={field}/>
      }
    </data_table.Table>
    <dl class="totals">
      <div>
        <dt>"Due on the lines entered"</dt>
        <dd>{words.pesos(form.report.due_where_entered())}</dd>
      </div>
      <div><dt>"Paid"</dt><dd>{words.pesos(form.report.paid())}</dd></div>
      <div>
        <dt>"Still owed"</dt>
        <dd>
          {if form.report.has_amounts() { words.pesos(form.report.balance()) } else { "—" }}
        </dd>
      </div>
    </dl>
    <LeftOut/>
    <p class="muted">
      "If your basic pay includes leave or a holiday that you didn't work, mark that day under Shifts. If it's a fixed salary, say so under Pay rules."
    </p>
    <p class="muted">{words.rounding_rule}</p>
  </section>
}

view Cell(row: Comparison, field: Str) {
  live is_salary = salary.is_on(row.line, form.sheet)

  match field {
    "line" => <div class="line">
      <b>{row.line.label}</b>
      <small><Unbroken text={contents(row.line, form.sheet.rules, @is_salary)}/></small>
    </div>
    "paid_hours" if @is_salary => <span class="muted">"Not compared"</span>
    "due_hours" if @is_salary => "—"
    "paid_hours" => <PaidHours line={row.line}/>
    "paid" => <div class="amounts">
      <AmountField
        label="{row.line.label} amount"
        amount={row.paid.amount}
        on.set={set_amount(row.line, value)}
      />
      if row.line == :basic {
        <label>
          <small>{deduction_label}</small>
          <AmountField
            label={deduction_label}
            amount={row.paid.deduction}
            on.set={set_deduction(value)}
          />
        </label>
      }
    </div>
    "due_hours" => "{words.duration(row.due.minutes)}"
    "due" => "{words.pesos(row.due.amount)}"
    else => <Difference row={row}/>
  }
}

view PaidHours(line: Line) {
  <div class="amounts">
    <Field
      aria-label="{line.label} hours"
      shown={form.sheet.payslip.get(line)?.minutes.map(words.typed_duration) else ""}
      read={typed.read_hours}
      advice="Write hours as 7.5 or 7:30."
      suffix="h"
      can_be_blank={true}
      on.set={set_minutes(line, value)}
      on.blank={set_minutes(line, none)}
    />
    if line == :basic {
      <small class.unsaid={form.sheet.compares_hours(line)}>"Not compared"</small>
    }
  </div>
}

view AmountField(label: Str, amount: Amount?, on.set: Amount?) {
  <Field
    aria-label={label}
    inputmode="decimal"
    shown={amount.map(it => words.typed_amount(it)) else ""}
    read={typed.read_amount}
    advice="Write an amount as 1,234.50."
    prefix="₱"
    can_be_blank={true}
    on.set={on.set(value)}
    on.blank={on.set(none)}
  />
}

view Difference(row: Comparison) {
  live shortfall = row.shortfall() else 0
  live minutes = row.missing_minutes() else 0

  <div class="difference">
    if row.paid.amount is none {
      <span class="muted">"Amount not checked"</span>
    } else if @shortfall == 0 {
      <span class="success">"Amount matches"</span>
    } else {
      <b class.danger={@shortfall > 0}>{words.difference(@shortfall)}</b>
    }
    if @minutes != 0 { <small>{words.hours_difference(@minutes)}</small> }
  </div>
}

fn set_minutes(line: Line, minutes: PaidMinutes?) {
  form.change(sheet => sheet.payslip.get_or_insert(line, payslip.Entry {}).minutes = minutes)
}

fn set_amount(line: Line, amount: Amount?) {
  form.change(sheet => sheet.payslip.get_or_insert(line, payslip.Entry {}).amount = amount)
}

fn set_deduction(amount: Amount?) {
  form.change(sheet => sheet.payslip.get_or_insert(:basic, payslip.Entry {}).deduction = amount)
}

fn contents(line: Line, rules: PayRules, is_salary: Bool) -> Text {
  part = if line.is_in_full(rules) { "Full pay" } else { "The premium alone" }
  match line {
    :basic if is_salary => "Your fixed salary, less unpaid time off"
    :basic => "Paid time off, and hours at 100% that no other line pays in full"
    :night => "The premium alone, for {words.hours(rules.night)}"
    :overtime => "{part}, at the rate of its day"
    :rest_day => "{part}, unless it's a holiday or overtime"
    :special | :regular => "{part}, unless it's overtime"
  }
}
