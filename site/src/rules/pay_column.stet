// What's due, day by day, for checking against payroll's daily records.
import ./clock { Day }
import ./lines { Line }
import ./money { Pesos }
import ./pay_rules { PayRules, basic_factor }
import ./payslip { Entry }
import ./report { Report }
import ./salary
import ./sheet { Sheet }
import ./stretches { Stretch }
import ./time_off { Workday }

part proofs/pay_column

pub data DayPay { day: Day, amount: Pesos }

// The figures, from the top down. `put_back` is what stops Basic pay at zero. Each figure is
// rounded by itself, but the total is rounded by the payslip's line, and `rounding` is the
// difference.
pub type PayColumn {
  pub readonly salary: Pesos?,
  pub readonly days: List<DayPay>,
  pub readonly put_back: Pesos,
  pub readonly rounding: Pesos,
  pub readonly total: Pesos,
}
  // The figures add up to the total under them.
  claim (@salary?.units else 0)
      + @days.sum(it => it.amount.units)
      + @put_back.units
      + @rounding.units
    == @total.units

pub fn PayColumn.new(sheet: Sheet, report: Report) -> PayColumn {
  claim result.total.units == report.rows.sum(row => row.due.amount.units)

  // Each workday has one figure, and a rest day has one only if she worked it.
  claim result.days.map(it => it.day) == sheet.period.days()
    .filter(day => sheet.roster.duty(day) != :rest or report.work.any(it => it.shift_day == day))

  // Each figure is the nearest centavo to its own exact amount.
  spec pay = sheet.basic_pay
  claim every it in result.days {
    pay.rounds_to(stated_day(it.day, sheet, report), it.amount.units)
  }

  claim pay.rounds_to(stated_put_back(sheet, report), result.put_back.units)
  claim (result.salary is not none) == salary.is_fixed(sheet)
  claim pay.rounds_to(salary.weight(sheet) else 0, result.salary?.units else 0)

  rate = sheet.basic_pay.hourly()
  sum = salary.add_up(sheet, report.work, report.workdays)
  fixed = sum.map(it => rate.pay(it.salary))
  days = sheet.period.days()
    .filter(day => has_figure(day, sheet, report))
    .map(day => DayPay { day, amount: rate.pay(day_weight(day, sheet, report)) })
  prove (sum?.put_back else 0) == stated_put_back(sheet, report)
  put_back = rate.pay(sum?.put_back else 0)
  total = report.total_due()
  rounding = total - (fixed else 0) - days.sum(it => it.amount) - put_back
  PayColumn { salary: fixed, days, put_back, rounding, total }
}

pub fn PayColumn.on(self, day: Day) -> Pesos? { @days.first_where(it => it.day == day)?.amount }

fn has_figure(day: Day, sheet: Sheet, report: Report) -> Bool {
  not sheet.roster.is_rest_day(day) or report.work.any(it => it.shift_day == day)
}

// By the hour, a day has its shift and its paid time off. On a salary, it has what its shift adds
// to that, less what its time off takes away.
fn day_weight(day: Day, sheet: Sheet, report: Report) -> Int {
  claim result == stated_day(day, sheet, report)

  worked = report.work
    .filter(it => it.shift_day == day)
    .sum(it => it.span.minutes() * sheet.rules.factor(it.terms.premiums))
  prove worked
    == report.work.sum(it => if it.shift_day == day { exact_weight(it, sheet.rules) } else { 0 })
  own = report.workdays.filter(it => it.day == day)
  if salary.is_fixed(sheet) {
    return worked - own.sum(salary.already_paid) - own.sum(salary.lost)
  }

  worked + time_off.paid_minutes(own) * basic_factor
}

spec fn stated_day(day: Int, sheet: Sheet, report: Report) -> Int {
  report.work.sum(it => if it.shift_day == day { exact_weight(it, sheet.rules) } else { 0 })
    + report.workdays.sum(it => if it.day == day { exact_adjustment(it, sheet) } else { 0 })
}

spec fn exact_weight(stretch: Stretch, rules: PayRules) -> Int {
  (stretch.span.to - stretch.span.from) * rules.factor(stretch.terms.premiums)
}

// What a workday has besides its work: its paid time off, less what a salary has already paid for.
spec fn exact_adjustment(workday: Workday, sheet: Sheet) -> Int {
  (workday.paid_off() - (if salary.is_fixed(sheet) { Int(workday.normal) } else { 0 })) * 1_000_000
}

// What Basic pay is due, beyond what it would be if it could go below zero.
spec fn stated_put_back(sheet: Sheet, report: Report) -> Int {
  fixed = salary.weight(sheet) else return 0
  earned = report.work.sum(it => Line.basic.exact_weight_in(it, sheet.rules))
  off = report.workdays.sum(it => it.paid_off())
  normal = report.workdays.sum(it => Int(it.normal))
  sheet.stated_basic(earned, report.workdays) - (fixed + earned + (off - normal) * 1_000_000)
}

// Nothing that she enters on Payslip changes any figure.
pub proof fn ignores_payslip(sheet: Sheet, entered: Map<Line, Entry>) {
  spec other = Sheet { ..sheet, payslip: entered }
  claim if Report.new(sheet) returns before and Report.new(other) returns after {
    if PayColumn.new(sheet, before) returns first and PayColumn.new(other, after) returns second {
      first == second
    }
  }

  if Report.new(sheet) returns before and Report.new(other) returns after {
    prove identical(before.work, after.work)
    prove identical(before.workdays, after.workdays)
    prove every i in 0..6 { before.rows[i].due.weight == after.rows[i].due.weight }
    prove every i in 0..6 { before.rows[i].due.amount == after.rows[i].due.amount }
    prove before.rows.sum(row => row.due.amount.units)
      == after.rows.sum(row => row.due.amount.units)
    prove every day: Day {
      stated_day(day, sheet, before) == stated_day(day, other, after)
    }
  }
}

// Rounding can't hide a mistake. It's at most half a centavo for each day, for the salary, for
// what's put back and for each of the six lines.
pub proof fn rounding_is_small(sheet: Sheet) {
  claim if Report.new(sheet) returns report {
    if PayColumn.new(sheet, report) returns column {
      2 * column.rounding.units.abs() <= column.days.size + 2 + 6
    }
  }

  if Report.new(sheet) returns report and PayColumn.new(sheet, report) returns column {
    each_day_once(column.days, sheet, report)
    days_have_everything(column.days, sheet, report)
    lines_have_everything(sheet, report)
    rate = sheet.basic_pay.hourly()
    errors_add_up(column.days, it => stated_day(it.day, sheet, report), it => it.amount.units, rate)
    errors_add_up(report.rows, it => it.due.weight, it => it.due.amount.units, rate)
    prove report.rows.size == 6
    errors_cancel(
      rate,
      (salary.weight(sheet) else 0, column.salary?.units else 0),
      (stated_put_back(sheet, report), column.put_back.units),
      (
        column.days.sum(it => stated_day(it.day, sheet, report)),
        column.days.sum(it => it.amount.units),
      ),
      (report.rows.sum(it => it.due.weight), report.rows.sum(it => it.due.amount.units)),
      column.days.size,
    )
  }
}
