// How Basic pay adds up, so that payroll can check a salary or paid time off.
import fields
import ./lines { Line }
import ./pay_rules { PayRules, basic_factor }
import ./report { Report }
import ./salary
import ./sheet { Sheet }
import ./stretches { Stretch }
import ./time_off { Workday }
import ./words

// `weight` is what it adds to the line, and is negative if it takes something off.
pub data Step { when: Text, what: Text, weight: Int, is_underpaid: Bool = false }

pub Step is fields.Fields

// The steps, and then their total. There are none if Basic pay is just the hours that she worked.
pub fn shown(sheet: Sheet, report: Report) -> List<Step> {
  if not salary.is_fixed(sheet) and time_off.paid_minutes(report.workdays) == 0 { return [] }
  due = report.rows[Int(Line.basic)].due
  total = Step {
    when: "Total",
    what: "rounded once, to {words.pesos(due.amount)}",
    weight: due.weight,
  }

  steps(sheet, report) + [total]
}

// The steps add up to exactly what's due on the line, before it's rounded.
pub proof fn steps_add_up(sheet: Sheet) {
  claim if Report.new(sheet) returns report {
    if steps(sheet, report) returns found {
      found.sum(step => step.weight) == report.rows[Int(Line.basic)].due.weight
    }
  }
}

fn steps(sheet: Sheet, report: Report) -> List<Step> {
  spec is_in_period = (every it in report.work { sheet.period.has(it.shift_day) })
    and every it in report.workdays { sheet.period.has(it.day) }
  claim if is_in_period {
    result.sum(step => step.weight) == sheet.stated_basic(
      report.work.sum(stretch => Line.basic.exact_weight_in(stretch, sheet.rules)),
      report.workdays,
    )
  }

  fixed = salary.weight(sheet)
  withheld = report.withheld()
  days_off = report.workdays.filter(it => it.time_off() > 0).map(it => Step {
    when: words.day(it.day),
    what: "{words.time_off(it)}{if fixed is not none and it.paid_off() > 0 { ", which the salary covers" } else { "" }}",
    weight: (if fixed is none { it.paid_off() } else { -it.unpaid_off() }) * basic_factor,
    is_underpaid: withheld.has(it),
  })

  prove days_off.sum(step => step.weight)
    == 1_000_000
      * (if fixed is none {
        report.workdays.sum(it => it.paid_off())
      } else {
        -report.workdays.sum(it => it.unpaid_off())
      })

  weight = fixed else return [worked(report.work, sheet)] + days_off
  share = if salary.halves_in(sheet.period) == 1 { "half of " } else { "" }
  var found = [
    Step { when: "Salary", what: "{share}{words.pesos(sheet.basic_pay.amount)} a month", weight },
  ] + days_off
  found.append(beyond_salary(sheet, report.work, report.workdays))

  sum = found.sum(step => step.weight)
  if sum < 0 {
    found.push(Step { when: "Added back", what: "Basic pay never goes below zero", weight: -sum })
  }

  found
}

fn worked(work: [Stretch], sheet: Sheet) -> Step {
  total = Line.basic.total(work, sheet.rules, sheet.basic_pay.hourly())
  Step { when: "Worked", what: "{words.duration(total.minutes)} at 100%", weight: total.weight }
}

// The salary has already paid 100% for each day's normal hours. So a shift adds what it puts on the
// basic line beyond those, or takes off those that it puts on another line.
fn beyond_salary(sheet: Sheet, work: [Stretch], workdays: [Workday]) -> List<Step> {
  spec first = sheet.period.first
  claim result.sum(step => step.weight)
    == beyond_between(first, sheet.period.last + 1, work, workdays, sheet.rules)

  var found = List<Step>()
  for day in sheet.period.first..=sheet.period.last {
    invariant found.sum(step => step.weight)
      == beyond_between(first, day, work, workdays, sheet.rules)

    own = work.filter(stretch => stretch.shift_day == day)
    covered = workdays.filter(it => it.day == day).sum(it => it.normal_worked())
    weight = own.sum(stretch => Line.basic.weight_in(stretch, sheet.rules)) - covered * basic_factor
    prove weight == beyond_between(day, day + 1, work, workdays, sheet.rules)
    proof one_more_day(first, day, work, workdays, sheet.rules)
    if weight == 0 { continue }

    length = words.duration(weight / basic_factor)
    what = if weight > 0 {
      "{length} of work that the salary doesn't cover"
    } else {
      "{length} of normal hours listed in full under {lines_in_full(own, sheet)}"
    }

    found.push(Step { when: "Shift of {words.day(day)}", what, weight })
  }

  found
}

spec fn beyond_between(
  from: Int,
  to: Int,
  work: [Stretch],
  workdays: [Workday],
  rules: PayRules,
) -> Int {
  work.sum(it => if from <= it.shift_day < to { Line.basic.exact_weight_in(it, rules) } else { 0 })
    - workdays.sum(it => if from <= it.day < to { it.normal_worked() } else { 0 }) * 1_000_000
}

proof fn one_more_day(first: Int, day: Int, work: [Stretch], workdays: [Workday], rules: PayRules) {
  require first <= day
  claim beyond_between(first, day + 1, work, workdays, rules)
    == beyond_between(first, day, work, workdays, rules)
      + beyond_between(day, day + 1, work, workdays, rules)
}

fn lines_in_full(work: [Stretch], sheet: Sheet) -> Text {
  [Line.rest_day, :special, :regular]
    .filter(
      line => line.is_in_full(sheet.rules) and work.any(it => line.minutes_in(it, sheet.rules) > 0)
    )
    .map(line => line.label.lower_ascii())
    .join(" and ")
}
