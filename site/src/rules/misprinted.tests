// Has payroll pay a line in full, but print it on another, and checks what's called underpaid.
import random
import ./clerk
import ./drawn
import ./lines { Line }
import ./money { Amount, Pesos }
import ./payroll
import ./payslip { Entry }
import ./report { Report }
import ./sheet { Sheet }
import ./stretches { minutes_in }
import ./time_off

// The minutes of work and of time off that earn something on the line.
fn earning_on(line: Line, sheet: Sheet) -> (Int, Int) {
  if line == :basic and sheet.basic_pay.is_fixed { return (0, 0) }
  worked = clerk.minutes(sheet)
    .count(it => (payroll.factor_on(line, clerk.postings(it.premiums, sheet.rules)) else 0) > 0)
  (worked, if line == :basic { clerk.attendance(sheet).sum(it => it.paid_off()) } else { 0 })
}

test "a line that's printed on another is underpaid just when that's over a peso out" {
  set_time_limit(120s)
  seed = each(0..drawn.sheets_tried)
  var sheet = drawn.sheet(seed), rng = random.stream(seed, 6)
  payroll.print(edit sheet, payroll.pay(sheet, []), [])
  due = clerk.due(sheet)
  from = rng.choice(Line.all.filter(it => due[Int(it)].1 > 101)) else return
  to = Line.all.filter(it => it != from)[rng.below(5)]
  error = [-101, -100, 0, 0, 100, 101][rng.below(6)]

  (minutes, centavos) = due[Int(from)]
  sheet.payslip[from] =
    [Entry { amount: 0 }, Entry { minutes: 0 }, Entry { minutes: 0, amount: 0 }][rng.below(3)]
  sheet.payslip[to] = Entry {
    minutes: if rng.chance(0.5) { due[Int(to)].0 + minutes } else { none },
    amount: Amount.of(Pesos.units(due[Int(to)].1 + centavos + error)) else return,
  }

  // If the search names the overpaid line's hours, they're set against the others one by one.
  report = Report(sheet)
  if report.findings.any(it => it.row.line == to and it.names_hours()) { return }
  expect (minutes_in(report.underpaid()), time_off.paid_minutes(report.withheld()))
    == (if error.abs() <= 100 { (0, 0) } else { earning_on(from, sheet) })
}
