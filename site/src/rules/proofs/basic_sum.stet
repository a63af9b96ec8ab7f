// Shows that the steps, which go day by day, leave out none of the period's work or time off.
part of basic_sum

spec fn stated_total(sheet: Sheet, report: Report) -> Int {
  earned = report.work.sum(stretch => Line.basic.exact_weight_in(stretch, sheet.rules))
  sheet.stated_basic(earned, report.workdays)
}

spec fn has_only_period(sheet: Sheet, report: Report) -> Bool {
  (every it in report.work { sheet.period.has(it.shift_day) })
    and every it in report.workdays { sheet.period.has(it.day) }
}

proof fn is_in_period(sheet: Sheet, report: Report) {
  require sheet.is_split_into(report.work) and sheet.has_workdays(report.workdays, report.work)
  claim has_only_period(sheet, report)
}

proof fn has_basic_first(sheet: Sheet, report: Report) {
  require sheet.is_compared_in(report.rows, report.work)
  require report.workdays == sheet.workdays(report.work)
  claim report.rows.size == 6 and report.rows[0].due.weight == stated_total(sheet, report)
}

spec fn beyond_between(
  from: Int,
  to: Int,
  work: [Stretch],
  workdays: [Workday],
  rules: PayRules,
) -> Int {
  work.sum(it => if from <= it.shift_day < to { Line.basic.exact_weight_in(it, rules) } else { 0 })
    - workdays.sum(it => if from <= it.day < to { it.normal_worked() } else { 0 }) * 1_000_000
}

proof fn one_more_day(first: Int, day: Int, work: [Stretch], workdays: [Workday], rules: PayRules) {
  require first <= day
  claim beyond_between(first, day + 1, work, workdays, rules)
    == beyond_between(first, day, work, workdays, rules)
      + beyond_between(day, day + 1, work, workdays, rules)
}

proof fn spans_period(sheet: Sheet, report: Report) {
  spec period = sheet.period
  claim if has_only_period(sheet, report) {
    beyond_between(period.first, period.last + 1, report.work, report.workdays, sheet.rules)
      == report.work.sum(it => Line.basic.exact_weight_in(it, sheet.rules))
        - report.workdays.sum(it => it.normal_worked()) * 1_000_000
  }
}

proof fn one_day(day: Int, work: [Stretch], workdays: [Workday], rules: PayRules) {
  claim beyond_between(day, day + 1, work, workdays, rules)
    == work.filter(it => it.shift_day == day).sum(it => Line.basic.exact_weight_in(it, rules))
      - workdays.filter(it => it.day == day).sum(it => it.normal_worked()) * 1_000_000
}
