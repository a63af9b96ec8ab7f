// What's due, day by day, for checking against payroll's daily records.
import ./clock { Day }
import ./lines { Line }
import ./money { Pesos }
import ./pay_rules { basic_factor }
import ./report { Report }
import ./salary
import ./sheet { Sheet }

pub data DayPay { day: Day, amount: Pesos }

// The figures, from the top down. `put_back` is what stops Basic pay at zero. Each figure is
// rounded by itself, but the total is rounded by the payslip's line, and `rounding` is the
// difference.
pub type PayColumn {
  pub readonly salary: Pesos?,
  pub readonly days: List<DayPay>,
  pub readonly put_back: Pesos,
  pub readonly rounding: Pesos,
  pub readonly total: Pesos,
}

pub fn PayColumn.new(sheet: Sheet, report: Report) -> PayColumn {
  rate = sheet.basic_pay.hourly()
  fixed = salary.weight(sheet).map(weight => rate.pay(weight))
  days = sheet.period.days()
    .filter(day => has_figure(day, sheet, report))
    .map(day => DayPay { day, amount: rate.pay(day_weight(day, sheet, report)) })
  put_back = rate.pay(weight_put_back(sheet, report))
  total = report.total_due()
  rounding = total - (fixed else 0) - days.sum(it => it.amount) - put_back
  PayColumn { salary: fixed, days, put_back, rounding, total }
}

pub fn PayColumn.on(self, day: Day) -> Pesos? { @days.first_where(it => it.day == day)?.amount }

fn has_figure(day: Day, sheet: Sheet, report: Report) -> Bool {
  not sheet.roster.is_rest_day(day) or report.work.any(it => it.shift_day == day)
}

// The day's shift and its paid time off, less the normal hours that a fixed salary has paid for.
fn day_weight(day: Day, sheet: Sheet, report: Report) -> Int {
  worked = report.work
    .filter(it => it.shift_day == day)
    .sum(it => it.span.minutes() * sheet.rules.factor(it.terms.premiums))
  is_fixed = salary.is_fixed(sheet)
  minutes = report.workdays
    .filter(it => it.day == day)
    .sum(it => it.paid_off() - (if is_fixed { it.normal } else { 0 }))
  worked + minutes * basic_factor
}

// How far below zero Basic pay would go.
fn weight_put_back(sheet: Sheet, report: Report) -> Int {
  fixed = salary.weight(sheet) else return 0
  earned = report.work.sum(it => Line.basic.weight_in(it, sheet.rules))
  taken_off = report.workdays.sum(it => it.normal_worked() + it.unpaid_off()) * basic_factor
  max(0, taken_off - fixed - earned)
}
