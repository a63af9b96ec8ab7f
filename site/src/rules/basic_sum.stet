// How Basic pay adds up, so that payroll can check a salary or paid time off.
import fields
import ./lines { Line }
import ./pay_rules { basic_factor }
import ./report { Report }
import ./salary
import ./sheet { Sheet }
import ./stretches { Stretch }
import ./time_off { Workday }
import ./words

// `weight` is what it adds to the line, and is negative if it takes something off.
pub data Step { when: Text, what: Text, weight: Int, is_underpaid: Bool = false }

pub Step is fields.Fields

// The steps, and then their total. There are none if Basic pay is just the hours that she worked.
pub fn shown(sheet: Sheet, report: Report) -> List<Step> {
  if not salary.is_fixed(sheet) and time_off.paid_minutes(report.workdays) == 0 { return [] }
  due = report.rows[Int(Line.basic)].due
  total = Step {
    when: "Total",
    what: "rounded once, to {words.pesos(due.amount)}",
    weight: due.weight,
  }

  steps(sheet, report) + [total]
}

fn steps(sheet: Sheet, report: Report) -> List<Step> {
  // They add up to exactly what's due on the line, before it's rounded.
  claim if sheet.is_split_into(report.work) and report.workdays == sheet.workdays(report.work) {
    result.sum(step => step.weight) == sheet.stated_basic(
      report.work.sum(stretch => Line.basic.exact_weight_in(stretch, sheet.rules)),
      report.workdays,
    )
  }

  fixed = salary.weight(sheet)
  withheld = report.withheld()
  days_off = report.workdays.filter(it => it.time_off() > 0).map(it => Step {
    when: words.day(it.day),
    what: "{words.time_off(it)}{if fixed is not none and it.paid_off() > 0 { ", which the salary covers" } else { "" }}",
    weight: (if fixed is none { it.paid_off() } else { -it.unpaid_off() }) * basic_factor,
    is_underpaid: withheld.has(it),
  })

  weight = fixed else return [worked(report.work, sheet)] + days_off
  share = if salary.halves_in(sheet.period) == 1 { "half of " } else { "" }
  var found = [
    Step { when: "Salary", what: "{share}{words.pesos(sheet.basic_pay.amount)} a month", weight },
  ] + days_off
  found.append(beyond_salary(sheet, report.work, report.workdays))

  sum = found.sum(step => step.weight)
  if sum < 0 {
    found.push(Step { when: "Added back", what: "Basic pay never goes below zero", weight: -sum })
  }

  found
}

fn worked(work: [Stretch], sheet: Sheet) -> Step {
  total = Line.basic.total(work, sheet.rules, sheet.basic_pay.hourly())
  Step { when: "Worked", what: "{words.duration(total.minutes)} at 100%", weight: total.weight }
}

// The salary has already paid 100% for each day's normal hours. So a shift adds what it puts on the
// basic line beyond those, or takes off those that it puts on another line.
fn beyond_salary(sheet: Sheet, work: [Stretch], workdays: [Workday]) -> List<Step> {
  var found = List<Step>()
  for day in sheet.period.first..=sheet.period.last {
    own = work.filter(stretch => stretch.shift_day == day)
    covered = workdays.filter(it => it.day == day).sum(it => it.normal_worked())
    weight = own.sum(stretch => Line.basic.weight_in(stretch, sheet.rules)) - covered * basic_factor
    if weight == 0 { continue }

    length = words.duration(weight / basic_factor)
    what = if weight > 0 {
      "{length} of work that the salary doesn't cover"
    } else {
      "{length} of normal hours listed in full under {lines_in_full(own, sheet)}"
    }

    found.push(Step { when: "Shift of {words.day(day)}", what, weight })
  }

  found
}

fn lines_in_full(work: [Stretch], sheet: Sheet) -> Text {
  [Line.rest_day, :special, :regular]
    .filter(
      line => line.is_in_full(sheet.rules) and work.any(it => line.minutes_in(it, sheet.rules) > 0)
    )
    .map(line => line.label.lower_ascii())
    .join(" and ")
}
