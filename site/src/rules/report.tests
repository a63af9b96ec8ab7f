import ./example
import ./helpers { august, worked }
import ./slips { Slip }

// The figures in this file were worked out separately, with exact fractions.
test "the example's lines come to what was worked out by hand" {
  report = Report(example.sheet())
  expect report.rows.map(row => (row.due.minutes, row.due.amount)) == [
    (84 * 60, 13_517.24),
    (77 * 60, 1_414.16),
    (4 * 60 + 45, 1_640.98),
    (4 * 60, 836.78),
    (6 * 60, 289.66),
    (4 * 60, 1_029.89),
  ]
  expect report.balance() == 2_056.81
}

test "the example's shortfall is traced to three mornings, with nothing left over" {
  report = Report(example.sheet())
  for finding in report.findings {
    expect finding.is_pinned_down() and finding.traces.all(trace => trace.leftover == 0)
    expect finding.sure_causes() == [Slip { kind: :start_day_rate }]
  }

  mornings = [21, 27, 31].map(
    date => report.underpaid()
      .filter(it => it.terms.date == august(date))
      .sum(it => it.span.minutes())
  )
  expect mornings == [360, 75, 360]
  expect report.underpaid().sum(stretch => stretch.span.minutes()) == 795
}

test "the example lacks one approval for overtime, and one for a swap" {
  report = Report(example.sheet())
  expect report.unapproved.map(it => (it.day, it.stretches.size)) == [(august(26), 1)]
  expect report.waiting_swaps.map(it => (it.swap.colleague, it.effect)) == [("Bea", 0)]
}

test "a swap that's waiting says how it would change the pay, and one in another period isn't listed" {
  var sheet = example.sheet()
  sheet.basic_pay = money.BasicPay { amount: 100, basis: :hourly }
  sheet.roster.swaps[0].approved_by = none
  sheet.roster.swaps[1].day = august(10)
  sheet.timesheet.put(worked(22, "08:00-16:00"))
  expect Report(sheet).waiting_swaps.map(it => (it.swap.colleague, it.effect)) == [("Paolo", -240)]
}

test "hours that were only put on the wrong line aren't called underpaid" {
  var sheet = example.sheet()
  sheet.rules.ordinary_overtime = 0
  sheet.payslip.clear()
  sheet.payslip[:basic] = payslip.Entry { minutes: 82 * 60 + 45 }
  sheet.payslip[:overtime] = payslip.Entry { minutes: 0 }
  sheet.period.last = august(29)
  report = Report(sheet)
  expect report.findings.map(finding => finding.is_pinned_down()) == [true, true]
  expect report.underpaid().is_empty()
}
