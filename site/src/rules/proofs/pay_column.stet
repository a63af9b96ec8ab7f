// Before they're rounded, the column's figures and the payslip's lines come to just the same. So
// Rounding is no more than their half centavos put together.
part of pay_column

// All the days' weight, however it's shared out.
spec fn exact_sum(sheet: Sheet, report: Report) -> Int {
  report.work.sum(it => exact_weight(it, sheet.rules))
    + report.workdays.sum(it => exact_adjustment(it, sheet))
}

proof fn each_day_once(days: [DayPay], sheet: Sheet, report: Report) {
  require sheet.is_split_into(report.work) and sheet.has_workdays(report.workdays, report.work)
  require days.map(it => it.day) == sheet.period.days()
    .filter(day => sheet.roster.duty(day) != :rest or report.work.any(it => it.shift_day == day))
  claim every stretch in report.work { days.count(it => it.day == stretch.shift_day) == 1 }
  claim every workday in report.workdays { days.count(it => it.day == workday.day) == 1 }

  listed = days.map(it => it.day)
  prove sheet.period.days().all_distinct(it => it)
  prove every day: Day { sheet.period.days().count(it => it == day) <= 1 }
  prove every day: Day { listed.count(it => it == day) <= 1 }
  prove every day: Day {
    days.count(it => it.day == day) == listed.count(it => it == day)
  }

  prove every stretch in report.work { sheet.period.has(stretch.shift_day) }
  prove every stretch in report.work { listed.has(stretch.shift_day) }
  prove every workday in report.workdays { report.workdays.map(it => it.day).has(workday.day) }
  prove every workday in report.workdays { listed.has(workday.day) }
}

proof fn days_have_everything(days: [DayPay], sheet: Sheet, report: Report) {
  require every stretch in report.work { days.count(it => it.day == stretch.shift_day) == 1 }
  require every workday in report.workdays { days.count(it => it.day == workday.day) == 1 }
  claim days.sum(it => stated_day(it.day, sheet, report)) == exact_sum(sheet, report)

  sum_by_day(report.work, it => it.shift_day, it => exact_weight(it, sheet.rules), days)
  sum_by_day(report.workdays, it => it.day, it => exact_adjustment(it, sheet), days)
}

proof fn sum_by_day<T: Exact>(
  items: [T],
  day_of: fn(T) -> Int,
  weight: fn(T) -> Int,
  days: [DayPay],
) {
  require every item in items { days.count(it => it.day == day_of(item)) == 1 }
  claim days.sum(it => items.sum(item => if day_of(item) == it.day { weight(item) } else { 0 }))
    == items.sum(weight)

  prove every item in items {
    days.sum(it => if day_of(item) == it.day { weight(item) } else { 0 })
      == weight(item) * days.count(it => it.day == day_of(item))
  }

  sum_by_rows_or_columns(
    days,
    items,
    (it, item) => if day_of(item) == it.day { weight(item) } else { 0 },
    it => items.sum(item => if day_of(item) == it.day { weight(item) } else { 0 }),
    weight,
  )
}

proof fn lines_have_everything(sheet: Sheet, report: Report) {
  require sheet.is_compared_in(report.rows, report.work)
  require report.workdays == sheet.workdays(report.work)
  claim report.rows.sum(row => row.due.weight)
    == (salary.weight(sheet) else 0) + exact_sum(sheet, report) + stated_put_back(sheet, report)

  prove every stretch in report.work {
    exact_weight(stretch, sheet.rules)
      == Line.all.sum(line => line.exact_weight_in(stretch, sheet.rules))
  } by {
    lines.shares_add_up(stretch.terms.premiums, sheet.rules)
  }

  sum_by_rows_or_columns(
    Line.all,
    report.work,
    (line, it) => line.exact_weight_in(it, sheet.rules),
    line => report.work.sum(it => line.exact_weight_in(it, sheet.rules)),
    it => exact_weight(it, sheet.rules),
  )
  adjustments_add_up(report.workdays, sheet)
  prove report.rows.size == 6
  prove every i in 0..6 { report.rows[i].line == Line.all[i] }
  earned = report.work.sum(it => Line.basic.exact_weight_in(it, sheet.rules))
  added = sheet.stated_basic(earned, report.workdays) - earned

  prove report.rows.sum(row => row.due.weight) == report.rows
    .map(row => row.line)
    .sum(
      line => report.work.sum(it => line.exact_weight_in(it, sheet.rules))
        + (if line == :basic { added } else { 0 })
    )
  prove report.rows.sum(row => row.due.weight)
    == Line.all.sum(line => report.work.sum(it => line.exact_weight_in(it, sheet.rules))) + added
}

proof fn adjustments_add_up(workdays: [Workday], sheet: Sheet) {
  spec covered = if salary.is_fixed(sheet) { workdays.sum(it => Int(it.normal)) } else { 0 }
  claim workdays.sum(it => exact_adjustment(it, sheet))
    == (workdays.sum(it => it.paid_off()) - covered) * 1_000_000

  if workdays.size > 0 { adjustments_add_up(workdays[..workdays.size - 1], sheet) }
}

// A weight and its centavos are no more than so many half centavos apart.
spec fn is_within(halves: Int, figure: (Int, Int), rate: money.HourlyRate) -> Bool {
  centavo = rate.hours * 60_000_000
  -halves * centavo <= 2 * (figure.1 * centavo - rate.centavos * figure.0) <= halves * centavo
}

proof fn errors_add_up<T: Exact>(
  items: [T],
  weight: fn(T) -> Int,
  centavos: fn(T) -> Int,
  rate: money.HourlyRate,
) {
  require every item in items { rate.rounds_to(weight(item), centavos(item)) }
  claim is_within(items.size, (items.sum(weight), items.sum(centavos)), rate)

  if items.size > 0 {
    errors_add_up(items[..items.size - 1], weight, centavos, rate)
  }
}

proof fn errors_cancel(
  rate: money.HourlyRate,
  fixed: (Int, Int),
  put_back: (Int, Int),
  days: (Int, Int),
  total: (Int, Int),
  count: Int,
) {
  require is_within(1, fixed, rate) and is_within(1, put_back, rate)
  require is_within(count, days, rate) and is_within(6, total, rate)
  require total.0 == fixed.0 + put_back.0 + days.0
  claim 2 * (total.1 - fixed.1 - put_back.1 - days.1).abs() <= count + 8
}
