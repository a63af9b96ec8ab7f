import ./clock
import ./helpers { aug, letter_of, section, sep, unfilled, usual_meal, with_payslip, worked }
import ./lines { Line }
import ./money { BasicPay }
import ./payslip { Entry }
import ./sheet { Period }

// She earns 100 an hour. Thursday's shift runs into a special day, and Tuesday's has overtime.
fn week() -> Sheet {
  var sheet = Sheet {
    period: Period { first: aug(16), last: aug(22) },
    basic_pay: BasicPay { amount: 100, basis: :hourly },
  }

  for (date, times) in [
    (17, "22:00-07:00"), (18, "22:00-08:30"), (19, "22:00-07:00"), (20, "22:00-07:00"),
  ] {
    sheet.timesheet.put(worked(aug(date), times, breaks: usual_meal)) catch _ { panic("they fit") }
  }

  sheet
}

fn findings_for(entries: List<(Line, Entry)>) -> List<Finding> {
  sheet = with_payslip(week(), entries)
  work = sheet.stretches()
  find(sheet, work, sheet.compare(work))
}

// The date, the hour that it starts at and the minutes of each stretch that's named.
fn hours_named(finding: Finding) -> List<(Int, Int, Int)> {
  finding.sure_changes().map(change => {
    span = change.stretch.span
    (change.stretch.terms.date, clock.time_of(span.from) / 60, span.minutes())
  })
}

test "a payslip that's right, or blank, has no findings" {
  expect findings_for([]).is_empty()
  expect findings_for([(:basic, Entry { minutes: 32 * 60, amount: 3200 })]).is_empty()
}

test "a missing holiday is traced to the hours after midnight, by its hours or by its amount" {
  for entry in [Entry { minutes: 0 }, Entry { amount: 0 }] {
    [finding] = findings_for([(:special, entry)]) else panic("one line differs")
    expect hours_named(finding) == [(aug(21), 0, 120), (aug(21), 3, 180), (aug(21), 6, 60)]
    expect finding.is_pinned_down()
    expect finding.possible_causes().map(slip => slip.kind)
      == [:start_day_rate, :holiday_missed, :shift_missed]
  }
}

test "one slip is followed across lines, though payroll rounded differently" {
  found = findings_for([
    (:night, Entry { minutes: 28 * 60, amount: 280.03 }),
    (:special, Entry { amount: 0 }),
  ])
  expect hours_named(found[0]) == [(aug(21), 0, 120), (aug(21), 3, 180)]
  expect found[0].traces.map(trace => trace.leftover) == [-0.03, -0.03]
}

test "when any of several shifts would fit, none is picked" {
  [finding] = findings_for([(:basic, Entry { minutes: 24 * 60 })]) else panic("one line differs")
  expect finding.sure_changes().is_empty()
  expect finding.possible_causes().map(slip => slip.day)
    == [17, 18, 19, 20].map(date => some(Int(aug(date))))
}

test "another line can tell which shift it was" {
  found = findings_for([(:basic, Entry { minutes: 24 * 60 }), (:overtime, Entry { minutes: 0 })])
  expect found[0].sure_causes() == [Slip { kind: :shift_missed, day: aug(18) }]
}

test "a difference that no slip explains is listed without a trace" {
  [finding] = findings_for([(:overtime, Entry { minutes: 77 })]) else panic("one line differs")
  expect finding.traces.is_empty()
}

// The week's evidence, with the payslip that payroll would print after making these slips.
fn after(made: [Slip]) -> Evidence {
  sheet = week()
  work = sheet.stretches()
  blank = Evidence.of(sheet, work, sheet.compare(work))
  rows = blank.rows.map(row => {
    printed = blank.replay(row, blank.changes(made), []).due
    Comparison { ..row, paid: Entry { minutes: printed.minutes, amount: printed.amount } }
  })

  Evidence { ..blank, rows }
}

test "after any two slips, the true hours are named unless one slip gives the same totals" {
  set_time_limit(120s)
  possible = after([]).possible
  for i, first in possible {
    for second in possible[i + 1..] {
      evidence = after([first, second])
      true_changes = evidence.changes([first, second])
      best = evidence.best().theories
      is_mimicked = best.any(theory => theory.size == 1 and after(theory).rows == evidence.rows)
      for finding in findings_for(evidence.rows.map(row => (row.line, row.paid))) {
        expect not finding.traces.is_empty()
        expect is_mimicked or finding.sure_changes().all(change => true_changes.has(change))
      }
    }
  }
}

test "a missed Monday and a missed holiday look just like a missed Thursday" {
  expect after([Slip { kind: :start_day_rate }, Slip { kind: :shift_missed, day: aug(17) }]).rows
    == after([Slip { kind: :shift_missed, day: aug(20) }]).rows
}

test "a line that only some of the best explanations account for isn't traced, and has no cause" {
  var sheet = unfilled(
    shifts: [(sep(1), "08:00"), (sep(2), "08:00"), (sep(3), "07:00"), (sep(4), "08:00")].map(
      ((day, end)) => worked(day, "22:00-{end}", breaks: usual_meal)
    )
  )
  sheet.payslip[:basic] = Entry { minutes: 34 * 60, amount: 5_100 }
  sheet.payslip[:night] = Entry { minutes: 14 * 60, amount: 210 }
  sheet.payslip[:overtime] = Entry { amount: 375 }

  letter = letter_of(sheet)
  expect letter.request.contains("pay the remaining ₱97.50,")
  expect letter.differences.map(
    it => it.caveat?.starts_with("This couldn't be traced to particular hours.")
  ) == [true, true, true]
  expect section(letter, "Likely causes").is_empty() and letter.caveat is none
}
