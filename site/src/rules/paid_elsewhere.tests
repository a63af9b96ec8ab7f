// Has payroll pay a line in full, but print it on another, and checks what's called underpaid.
import random
import ./clerk
import ./drawn
import ./helpers { approved, daily, filled, sep, usual_meal, with_payslip, worked }
import ./money { Amount, Pesos }
import ./payroll
import ./payslip { Entry }
import ./report { Report }
import ./sheet { Sheet }
import ./stretches { minutes_in }
import ./time_off

// The minutes of work and of time off that earn something on the line.
fn earning_on(line: Line, sheet: Sheet) -> (Int, Int) {
  if line == :basic and sheet.basic_pay.is_fixed { return (0, 0) }
  worked = clerk.minutes(sheet)
    .count(it => (payroll.factor_on(line, clerk.postings(it.premiums, sheet.rules)) else 0) > 0)
  (worked, if line == :basic { clerk.attendance(sheet).sum(it => it.paid_off()) } else { 0 })
}

// `error` is the centavos that payroll added as it moved one line's pay to another.
data Misprint { sheet: Sheet, from: Line, error: Int, report: Report }

// This is none if the search names the overpaid line's hours, which then count one by one.
fn misprint(seed: Int) -> Misprint? {
  var sheet = drawn.sheet(seed), rng = random.stream(seed, 6)
  payroll.print(edit sheet, payroll.pay(sheet, []), [])
  due = clerk.due(sheet)
  from = try rng.choice(Line.all.filter(it => due[Int(it)].1 > 101))
  to = Line.all.filter(it => it != from)[rng.below(5)]
  error = [-101, -100, 0, 0, 100, 101][rng.below(6)]

  (minutes, centavos) = due[Int(from)]
  sheet.payslip[from] =
    [Entry { amount: 0 }, Entry { minutes: 0 }, Entry { minutes: 0, amount: 0 }][rng.below(3)]
  sheet.payslip[to] = Entry {
    minutes: if rng.chance(0.5) { due[Int(to)].0 + minutes } else { none },
    amount: try Amount.of(Pesos.units(due[Int(to)].1 + centavos + error)),
  }

  report = Report(sheet)
  if report.findings.any(it => it.row.line == to and it.names_hours()) { return none }
  Misprint { sheet, from, error, report }
}

test "a line that's printed on another is underpaid just when that's over a peso out" {
  set_time_limit(120s)
  Misprint { sheet, from, error, report } = misprint(each(0..drawn.sheets_tried)) else return
  expect (minutes_in(report.underpaid_work()), time_off.paid_minutes(report.underpaid_time_off()))
    == (if error.abs() <= 100 { (0, 0) } else { earning_on(from, sheet) })
}

test "most drawn sheets have such a misprint, and some of those move paid time off" {
  set_time_limit(120s)
  found = List.filled_by(drawn.sheets_tried, misprint).filter_map(it => it)
  expect found.size >= 800 and found.count(it => earning_on(it.from, it.sheet).1 > 0) >= 10
}

// At 150 an hour, Tuesday's 2h 36m of overtime and Sunday's 2h 30m are each worth 487.50.
fn two_alike(entries: List<(Line, Entry)>) -> Report {
  longer = approved(worked(sep(1), "22:00-09:36", breaks: usual_meal))
  sheet = daily(filled(shifts: [longer, worked(sep(13), "22:00-00:30")]))
  Report(with_payslip(sheet, entries))
}

const no_money = Entry { amount: 0 }
const as_much = Entry { amount: 487.50 }

test "an overpaid line pays for the first empty line that it fits, and another for the next" {
  empty: List<(Line, Entry)> = [(:rest_day, no_money), (:overtime, no_money)]
  expect minutes_in(two_alike(empty).underpaid_work()) == 156 + 150
  expect minutes_in(two_alike(copy empty + [(:regular, as_much)]).underpaid_work()) == 150
  expect two_alike(empty + [(:regular, as_much), (:special, as_much)]).underpaid_work().is_empty()
}

test "an overpaid line doesn't pay for two empty lines by their sum" {
  report =
    two_alike([(:rest_day, no_money), (:overtime, no_money), (:regular, Entry { amount: 975 })])
  expect minutes_in(report.underpaid_work()) == 156 + 150
}

test "one line's hours that were paid elsewhere are still underpaid if another lacks them" {
  report = two_alike([(:rest_day, no_money), (:regular, as_much), (:night, no_money)])
  expect minutes_in(report.underpaid_work()) == 77 * 60 + 150
}
