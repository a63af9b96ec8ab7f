import ./difference { NamedHours }
import ./example
import ./helpers {
  aug, filled, hours, letter_of, nothing, right_basic, right_night, section, sep, stayed_on,
  unfilled, usual_meal, with_payslip, worked,
}
import ./holidays { Holiday }
import ./lines { Line }
import ./money
import ./payslip { Entry }
import ./roster

fn letter_for(entries: List<(Line, Entry)>) -> Letter {
  letter_of(with_payslip(example.sheet(), entries))
}

test "the example's claim names the hours behind each difference" {
  text = letter_of(example.sheet()).text()
  expect text.contains("""
    3. Overtime: ₱795.35 short
    Due: 4h 45m, ₱1,640.98. On the payslip: 3h 30m, ₱845.63.
    - Thu 27 Aug 07:00–08:15: 1h 15m left off this line, due at 125% (₱251.4367…)
    - Mon 31 Aug 05:00–07:00: 2h paid at 169%, due at 338% (₱543.9080…)

    4. Rest day: ₱836.78 over
    Due: 4h, ₱836.78. On the payslip: 8h, ₱1,673.56.
    - Mon 31 Aug 00:00–02:00, 03:00–05:00: 4h put on this line by mistake, at 130% (−₱836.7816…)
    """)
  expect text.contains(
    "pay the remaining ₱2,056.81, which allows for the lines that were overpaid."
  )
  expect text.contains("₱28,000.00 a month × 12 ÷ 261 days ÷ 8 hours = ₱160.9195… an hour")
}

test "a blank payslip claims nothing, and says which lines were left out" {
  letter = letter_for([])
  expect letter.request.ends_with("no money is claimed.") and letter.differences.is_empty()
  expect section(letter, "Lines left out of the total").size == 6
}

test "an overpaid payslip claims nothing" {
  expect letter_for([(:special, Entry { amount: 500 })]).request.ends_with("No money is claimed.")
}

test "a difference that can't be traced says so, and lists the line's hours" {
  [item] = letter_for([(:special, Entry { minutes: 77 })]).differences else panic("one differs")
  expect item.verdict == "4h 43m missing" and item.hours.is_empty()
  expect item.caveat
    == "This couldn't be traced to particular hours. The line should cover Fri 21 Aug 00:00–02:00, 03:00–07:00."
}

test "a few centavos are claimed, and put down to rounding" {
  letter = letter_for([(:special, Entry { amount: 289.60 })])
  expect letter.request.ends_with("pay the remaining ₱0.06.")
  expect letter.differences[0].caveat == "This is small enough to come from rounding along the way."
}

test "hours that are traced can leave some of the money unexplained" {
  [item] =
    letter_for([(:special, Entry { minutes: 0, amount: 50 })]).differences else panic("one differs")
  expect item.caveat == "Apart from these hours, the line is ₱50.00 over."
}

test "when several shifts would fit, the claim says so and names no hours" {
  letter = letter_for([(:night, Entry { minutes: 70 * 60, amount: 1_301.52 })])
  expect letter.differences[0].hours.is_empty()
  expect letter.differences[0].caveat?.starts_with("The totals fit more than one set") == true
  expect section(letter, "Likely causes")[0]
    .contains("differential was left out (17 Aug, 18 Aug, 19 Aug, 22 Aug,")
}

test "the missing approvals are told apart" {
  var sheet = example.sheet()
  sheet.timesheet.put(worked(aug(29), "20:00-05:00"))
  sheet.roster.swaps[0].approved_by = none
  expect section(letter_of(sheet), "Approvals still missing").map(it => it.cut('(').0) == [
    "8h outside the roster in the shift of Sat 22 Aug ",
    "1h 15m of overtime in the shift of Wed 26 Aug ",
    "1h of overtime and 8h outside the roster in the shift of Sat 29 Aug ",
    "The swap of Fri 21 Aug for Sat 22 Aug, with Paolo. It hasn't been applied, and approving it would lower what's due by ₱420.02.",
    "The swap of Mon 31 Aug for Sat 5 Sep, with Bea. It hasn't been applied, and approving it wouldn't change what's due.",
  ]
}

test "by the calendar, a swap just after the period is listed if the last shift runs into it" {
  // Thursday's shift is the last, and has 6 hours on Friday, which the swap makes a rest day.
  var sheet = example.sheet()
  sheet.period.last = aug(27)
  sheet.roster.swaps = [roster.Swap { day: aug(28), trade: :days(aug(29)) }]
  expect not letter_of(sheet).text().contains("The swap")

  sheet.rules.rest_day_rule = :calendar_day
  expect section(letter_of(sheet), "Approvals still missing").last()
    == "The swap of Fri 28 Aug for Sat 29 Aug. It hasn't been applied, and approving it would raise what's due by ₱313.80."

  sheet.roster.swaps[0].approved_by = "Joy"
  expect section(letter_of(sheet), "Approvals on record").last()
    == "The swap of Fri 28 Aug for Sat 29 Aug: Joy"
}

test "the working gives the rules and holidays that were used" {
  var sheet = example.sheet()
  sheet.rules.overtime_after = 450
  sheet.rules.night = hours("21:00-05:30")
  expect section(letter_of(sheet), "How this was worked out")[1..3] == [
    "Overtime begins after 7h 30m of work in a shift, and midnight doesn't restart that count. Night hours are 21:00–05:30, Manila time.",
    "Holidays run from midnight to midnight: Ninoy Aquino Day, 21 Aug (special non-working day); National Heroes Day, 31 Aug (regular holiday).",
  ]
}

const five_late_ends = [1, 2, 3, 4, 7].map(date => stayed_on(sep(date), 60))

// `traced` is the time that's traced as underpaid.
data Outcome { balance: money.Pesos, traced: Text, differences: List<Difference> }

fn outcome(sheet: Sheet) -> Outcome {
  report = Report(sheet)
  Outcome {
    balance: report.balance(),
    traced: words.duration(minutes_in(report.underpaid())),
    differences: Letter.of(sheet, report).differences,
  }
}

test "a night differential of nothing names all 11 nights, whichever figures were entered" {
  for entry in [nothing, Entry { amount: 0 }, Entry { minutes: 0 }] {
    found = outcome(with_payslip(filled(), [right_basic, (:night, entry)]))
    [night] = found.differences else panic("one differs")
    expect night.caveat is none
    expect night.hours.size == 11 and found.traced == "77h"
    expect night.hours[0] == NamedHours {
      when: "Tue 1 Sep 22:00–00:00; Wed 2 Sep 00:00–02:00, 03:00–06:00",
      what: "7h left off this line, due at 10%",
      amount: "₱105.0000",
    }

    expect found.balance == (if entry.amount is none { 0 } else { 1_155 })
  }
}

test "overtime of nothing names all five mornings" {
  found = outcome(with_payslip(filled(shifts: five_late_ends), [
    right_basic,
    right_night,
    (:overtime, nothing),
  ]))
  expect (found.balance, found.traced) == (937.50, "5h")
  expect found.differences.map(it => it.hours.size) == [5]
  expect found.differences[0].hours[0] == NamedHours {
    when: "Wed 2 Sep 07:00–08:00",
    what: "1h left off this line, due at 125%",
    amount: "₱187.5000",
  }
}

test "a minute that's missing from two empty lines counts once" {
  found = outcome(with_payslip(filled(shifts: five_late_ends), [
    (:basic, nothing),
    (:night, nothing),
    (:overtime, nothing),
  ]))
  expect (found.balance, found.traced) == (15_292.50, "93h")
  expect found.differences.map(it => it.hours.size) == [11, 11, 5]
}

test "a line that paid something is still traced beside an empty one" {
  paid = Entry { minutes: 60, amount: 187.50 }
  found = outcome(with_payslip(filled(shifts: [stayed_on(sep(1), 60), stayed_on(sep(2), 90)]), [
    right_basic,
    (:night, nothing),
    (:overtime, paid),
  ]))
  expect (found.balance, found.traced) == (1_436.25, "78h 30m")
  expect found.differences[0].hours.size == 11
  expect found.differences[1].hours.map(it => it.when) == ["Thu 3 Sep 07:00–08:30"]
}

test "a night differential that lacks one night of 11 still can't say which" {
  found = outcome(with_payslip(filled(), [
    right_basic,
    (:night, Entry { minutes: 70 * 60, amount: 1_050 }),
  ]))
  expect (found.balance, found.traced) == (105, "0h")
  expect found.differences[0].caveat?.starts_with("The totals fit more than one set") == true
}

test "emptying the example's night differential leaves its other lines as they were" {
  var sheet = example.sheet()
  var before = outcome(sheet).differences
  sheet.payslip[:night] = nothing
  var after = outcome(sheet)
  expect (after.balance, after.traced) == (3_335.96, "80h 15m")

  before.remove(1)
  night = after.differences.remove(1)
  expect after.differences == before
  expect night.hours.map(it => it.what.cut(' ').0)
    == ["7h", "7h", "7h", "2h", "5h", "7h", "7h", "7h", "7h", "7h", "7h", "2h", "4h", "1h"]
}

test "an empty line keeps a cause that accounts for all of it, and has none otherwise" {
  var sheet = example.sheet()
  sheet.payslip[:night] = nothing
  expect section(letter_of(sheet), "Likely causes")[0]
    .ends_with("began. See basic pay, overtime, rest day, special day, regular holiday.")
}

test "an hour that another line overpaid by more is named on the empty line, but isn't underpaid" {
  // Payroll carried Monday's special day past midnight, for five night hours and one other.
  var sheet = with_payslip(filled(), [
    right_basic,
    (:night, nothing),
    (:special, Entry { minutes: 8 * 60, amount: 360 }),
  ])
  sheet.add_holiday(Holiday { day: sep(7), name: "Fiesta", kind: :special })
  found = outcome(sheet)
  expect found.differences[0].hours.sum(it => it.what.cut('h').0.to_int() else 0) == 77
  expect found.differences[1].hours.map(it => it.when) == ["Tue 8 Sep 00:00–02:00, 03:00–07:00"]
  expect found.traced == "72h"
}

test "an empty line whose rate is 0% has its hours named, and none of them is underpaid" {
  var sheet = with_payslip(filled(), [right_basic, (:night, nothing)])
  sheet.rules.night_extra = 0
  found = outcome(sheet)
  expect found.differences.map(it => it.hours.size) == [11] and found.traced == "0h"
}

test "a stretch that the search cuts in two is still named whole" {
  // A count that restarted at midnight would reach overtime at 09:00, partway through 07:00–10:00.
  found = outcome(with_payslip(filled(shifts: [stayed_on(sep(1), 180)]), [(:overtime, nothing)]))
  expect found.differences[0].hours.map(it => it.when) == ["Wed 2 Sep 07:00–10:00"]
  expect found.traced == "3h"
}

test "an empty line that's due less than a peso isn't put down to rounding" {
  var sheet = with_payslip(filled(), [right_basic, (:night, Entry { amount: 0 })])
  sheet.rules.night = hours("23:00-23:01")
  sheet.basic_pay.amount = 8_700
  found = outcome(sheet)
  night = found.differences.last() else panic("it differs")
  expect night.verdict == "₱0.92 short" and night.caveat is none
  expect night.hours.size == 11
}

test "when any few of 11 nights are missing, the claim doesn't pick one" {
  set_time_limit(120s)
  kept = 11 - each(1..=5)
  found = outcome(with_payslip(filled(), [
    (:basic, Entry { minutes: kept * 8 * 60, amount: Pesos.units(kept * 1_200_00) }),
    (:night, Entry { minutes: kept * 7 * 60, amount: Pesos.units(kept * 105_00) }),
  ]))
  expect found.differences.map(it => it.hours.size) == [0, 0] and found.traced == "0h"
}

test "four slips at once are traced: three shifts' overtime, and one of two holidays" {
  overtime = [(sep(1), 10), (sep(2), 20), (sep(3), 40), (sep(4), 80), (sep(7), 160)].map(
    ((day, minutes)) => stayed_on(day, minutes)
  )
  var sheet = with_payslip(filled(shifts: overtime), [
    right_basic,
    (:overtime, Entry { minutes: 100, amount: 312.50 }),
    (:special, Entry { minutes: 2 * 60, amount: 90 }),
  ])
  for date in [10, 14] {
    sheet.add_holiday(Holiday { day: sep(date), name: "Fiesta", kind: :special })
  }

  expect outcome(sheet).differences.map(it => it.hours.map(hours => hours.when)) == [
    ["Wed 2 Sep 07:00–07:10", "Fri 4 Sep 07:00–07:40", "Tue 8 Sep 07:00–09:40"],
    ["Thu 10 Sep 00:00–02:00, 03:00–07:00", "Thu 10 Sep 22:00–00:00"],
  ]
}

test "a blank line is left out of the total only if something is due on it" {
  sheet = with_payslip(filled(), [right_basic])
  expect section(letter_of(sheet), "Lines left out of the total")
    == ["Night differential: ₱1,155.00 is due, and the payslip's amount wasn't entered."]
}

test "hours that differ aren't put down to rounding, however little money does" {
  found = outcome(with_payslip(filled(), [
    right_basic,
    (:night, Entry { minutes: 77 * 60 - 1, amount: 1_154.75 }),
  ]))
  expect found.differences[0].caveat?.starts_with("This couldn't be traced") == true
}

test "a line with nothing due says that none of her hours belong on it" {
  found =
    outcome(with_payslip(filled(), [right_basic, (:rest_day, Entry { minutes: 7, amount: 50 })]))
  expect found.differences[0].caveat == "None of the hours that I entered belong on this line."
}

test "a cause appears to be so only if no other fits" {
  for (entry, start) in [
    (
      (Line.overtime, Entry { minutes: 60 }),
      "It appears that a shift's overtime was left out (2 Sep).",
    ),
    (
      (Line.night, Entry { minutes: 70 * 60 }),
      "It may be that a shift's night differential was left out (1 Sep, 2 Sep,",
    ),
  ] {
    sheet = with_payslip(filled(shifts: [stayed_on(sep(1), 60), stayed_on(sep(2), 90)]), [
      right_basic,
      entry,
    ])
    [cause] = section(letter_of(sheet), "Likely causes") else panic("there's one")
    expect cause.starts_with(start)
  }
}

test "two slips aren't blamed if together they'd have changed an amount that's right" {
  // Each shift's overtime has 94 centavos of night pay, which alone could be rounding.
  var sheet = with_payslip(
    filled(shifts: [stayed_on(sep(1), 10), stayed_on(sep(2), 20), stayed_on(sep(3), 40)]),
    [right_basic, (:overtime, Entry { minutes: 40, amount: 125 })],
  )
  sheet.rules.night = hours("07:00-07:03")
  expect outcome(sheet).traced == "30m"
  sheet.payslip[:night] = Entry { amount: 2.81 }
  expect outcome(sheet).traced == "0h"
}

// Each shift has this much approved overtime, and the overtime line lacks `missing` minutes.
fn overtime_short_by(missing: Int, lengths: [Int]) -> Sheet {
  dates = [1, 2, 3, 4, 7, 8, 9, 10, 11, 14, 15]
  paid = lengths.sum() - missing
  entry = Entry {
    minutes: payslip.PaidMinutes.of(paid),
    amount: money.Amount.of(Pesos.units((paid * 625 + 1) / 2)),
  }

  with_payslip(filled(shifts: List.filled_by(11, i => stayed_on(sep(dates[i]), lengths[i]))), [
    right_basic,
    (:overtime, entry),
  ])
}

test "three shifts aren't named if three others fit as well" {
  // Both 169 + 118 + 69 and 71 + 126 + 159 come to 356.
  found = outcome(overtime_short_by(356, [169, 71, 126, 174, 30, 118, 112, 159, 85, 163, 69]))
  overtime = found.differences[0]
  expect overtime.caveat?.starts_with("The totals fit more than one set") == true
  expect overtime.hours.is_empty() and found.traced == "0h"
}

test "a line that paid for hours is left out of the total, though nothing is due on it" {
  sheet = with_payslip(filled(), [
    (:basic, Entry { minutes: 80 * 60, amount: 12_000 }),
    right_night,
    (:rest_day, Entry { minutes: 8 * 60 }),
  ])
  expect section(letter_of(sheet), "Lines left out of the total")
    == ["Rest day: ₱0.00 is due, and the payslip's amount wasn't entered."]
}

test "a line that only some of the best explanations account for isn't traced, and has no cause" {
  var sheet = unfilled(
    shifts: [(sep(1), "08:00"), (sep(2), "08:00"), (sep(3), "07:00"), (sep(4), "08:00")].map(
      ((day, end)) => worked(day, "22:00-{end}", breaks: usual_meal)
    )
  )
  sheet.payslip[:basic] = Entry { minutes: 34 * 60, amount: 5_100 }
  sheet.payslip[:night] = Entry { minutes: 14 * 60, amount: 210 }
  sheet.payslip[:overtime] = Entry { amount: 375 }

  letter = letter_of(sheet)
  expect letter.request.contains("pay the remaining ₱97.50,")
  expect letter.differences.map(
    it => it.caveat?.starts_with("This couldn't be traced to particular hours.")
  ) == [true, true, true]
  expect section(letter, "Likely causes").is_empty() and letter.caveat is none
}
