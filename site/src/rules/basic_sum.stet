// How Basic pay adds up, so that payroll can check a salary or paid time off.
import fields
import ./lines { Line }
import ./pay_rules { PayRules, basic_factor }
import ./report { Report }
import ./salary
import ./sheet { Sheet }
import ./stretches { Stretch }
import ./time_off { Workday }
import ./words

part proofs/basic_sum

// `weight` is what it adds to the line, and is negative if it takes something off.
pub data Step { when: Text, what: Text, weight: Int, is_underpaid: Bool = false }

pub Step is fields.Fields

// The steps, and then their total. There are none if Basic pay is just the hours that she worked.
pub fn shown(sheet: Sheet, report: Report) -> List<Step> {
  if not salary.is_fixed(sheet) and time_off.paid_minutes(report.workdays) == 0 { return [] }
  due = report.rows[Int(Line.basic)].due
  total = Step {
    when: "Total",
    what: "rounded once, to {words.pesos(due.amount)}",
    weight: due.weight,
  }

  steps(sheet, report) + [total]
}

// The steps add up to exactly what's due on the line, before it's rounded.
pub proof fn steps_add_up(sheet: Sheet) {
  claim if Report.new(sheet) returns report {
    if steps(sheet, report) returns found {
      found.sum(step => step.weight) == report.rows[Int(Line.basic)].due.weight
    }
  }

  if Report.new(sheet) returns report {
    is_in_period(sheet, report)
    has_basic_first(sheet, report)
  }
}

fn steps(sheet: Sheet, report: Report) -> List<Step> {
  claim if has_only_period(sheet, report) {
    result.sum(step => step.weight) == stated_total(sheet, report)
  }

  sum = salary.add_up(sheet, report.work, report.workdays) else return by_the_hour(sheet, report)
  shifts = beyond_salary(sheet, report.work, report.workdays)
  proof spans_period(sheet, report)
  [salary_step(sum.salary, sheet)] + off_the_salary(report) + shifts + added_back(sum.put_back)
}

fn by_the_hour(sheet: Sheet, report: Report) -> List<Step> {
  claim if not salary.is_fixed(sheet) {
    result.sum(step => step.weight) == stated_total(sheet, report)
  }

  total = Line.basic.total(report.work, sheet.rules, sheet.basic_pay.hourly())
  worked = Step {
    when: "Worked",
    what: "{words.duration(total.minutes)} at 100%",
    weight: total.weight,
  }

  underpaid = report.underpaid_time_off()
  [worked] + report.workdays.filter(it => it.time_off() > 0).map(it => Step {
    when: words.day(it.day),
    what: words.time_off(it),
    weight: it.paid_off() * basic_factor,
    is_underpaid: underpaid.has(it),
  })
}

fn salary_step(weight: Int, sheet: Sheet) -> Step {
  share = if salary.halves_in(sheet.period) == 1 { "half of " } else { "" }
  Step { when: "Salary", what: "{share}{words.pesos(sheet.basic_pay.amount)} a month", weight }
}

fn off_the_salary(report: Report) -> List<Step> {
  claim result.sum(step => step.weight) == -report.workdays.sum(it => it.unpaid_off()) * 1_000_000

  underpaid = report.underpaid_time_off()
  report.workdays.filter(it => it.time_off() > 0).map(it => {
    note = if it.paid_off() > 0 { ", which the salary covers" } else { "" }
    Step {
      when: words.day(it.day),
      what: "{words.time_off(it)}{note}",
      weight: -salary.lost(it),
      is_underpaid: underpaid.has(it),
    }
  })
}

fn added_back(weight: Int) -> List<Step> {
  if weight == 0 { return [] }
  [Step { when: "Added back", what: "Basic pay never goes below zero", weight }]
}

// A shift adds what it puts on the basic line beyond the hours that the salary has already paid, or
// takes off those that it puts on another line.
fn beyond_salary(sheet: Sheet, work: [Stretch], workdays: [Workday]) -> List<Step> {
  spec first = sheet.period.first
  claim result.sum(step => step.weight)
    == beyond_between(first, sheet.period.last + 1, work, workdays, sheet.rules)

  var found = List<Step>()
  for day in sheet.period.first..=sheet.period.last {
    // The steps so far have just the days before this one.
    invariant found.sum(step => step.weight)
      == beyond_between(first, day, work, workdays, sheet.rules)

    weight = beyond_on(day, work, workdays, sheet.rules)
    proof one_more_day(first, day, work, workdays, sheet.rules)
    if weight == 0 { continue }

    length = words.duration(weight / basic_factor)
    what = if weight > 0 {
      "{length} of work that the salary doesn't cover"
    } else {
      own = work.filter(stretch => stretch.shift_day == day)
      "{length} of normal hours listed in full under {lines_in_full(own, sheet)}"
    }

    found.push(Step { when: "Shift of {words.day(day)}", what, weight })
  }

  found
}

// What one day's shift puts on the basic line, less what the salary has already paid for it.
fn beyond_on(day: Int, work: [Stretch], workdays: [Workday], rules: PayRules) -> Int {
  claim result == beyond_between(day, day + 1, work, workdays, rules)

  earned = work.filter(it => it.shift_day == day).sum(it => Line.basic.weight_in(it, rules))
  paid = workdays.filter(it => it.day == day).sum(salary.already_paid)
  prove earned
    == work.filter(it => it.shift_day == day).sum(it => Line.basic.exact_weight_in(it, rules))
  prove paid == workdays.filter(it => it.day == day).sum(it => it.normal_worked()) * 1_000_000
  proof one_day(day, work, workdays, rules)
  earned - paid
}

fn lines_in_full(work: [Stretch], sheet: Sheet) -> Text {
  [Line.rest_day, :special, :regular]
    .filter(
      line => line.is_in_full(sheet.rules) and work.any(it => line.minutes_in(it, sheet.rules) > 0)
    )
    .map(line => line.label.lower_ascii())
    .join(" and ")
}
