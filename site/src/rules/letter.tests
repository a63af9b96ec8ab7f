import ./example
import ./helpers {
  aug, example_letter, filled, hours, letter_of, right_basic, right_night, section, with_payslip,
  worked,
}
import ./payslip { Entry }
import ./roster

test "the example's claim names the hours behind each difference" {
  text = letter_of(example.sheet()).text()
  expect text.contains("""
    3. Overtime: ₱795.35 short
    Due: 4h 45m, ₱1,640.98. On the payslip: 3h 30m, ₱845.63.
    - Thu 27 Aug 07:00–08:15: 1h 15m left off this line, due at 125% (₱251.4367…)
    - Mon 31 Aug 05:00–07:00: 2h paid at 169%, due at 338% (₱543.9080…)

    4. Rest day: ₱836.78 over
    Due: 4h, ₱836.78. On the payslip: 8h, ₱1,673.56.
    - Mon 31 Aug 00:00–02:00, 03:00–05:00: 4h put on this line by mistake, at 130% (−₱836.7816…)
    """)
  expect text.contains(
    "pay the remaining ₱2,056.81, which allows for the lines that were overpaid."
  )
  expect text.contains("₱28,000.00 a month × 12 ÷ 261 days ÷ 8 hours = ₱160.9195… an hour")
}

test "a blank payslip claims nothing, and says which lines were left out" {
  letter = example_letter([])
  expect letter.request.ends_with("no money is claimed.") and letter.differences.is_empty()
  expect section(letter, "Lines left out of the total").size == 6
}

test "an overpaid payslip claims nothing" {
  expect example_letter([(:special, Entry { amount: 500 })]).request
    .ends_with("No money is claimed.")
}

test "the missing approvals are told apart" {
  var sheet = example.sheet()
  sheet.timesheet.put(worked(aug(29), "20:00-05:00"))
  sheet.roster.swaps[0].approved_by = none
  expect section(letter_of(sheet), "Approvals still missing").map(it => it.cut('(').0) == [
    "8h outside the roster in the shift of Sat 22 Aug ",
    "1h 15m of overtime in the shift of Wed 26 Aug ",
    "1h of overtime and 8h outside the roster in the shift of Sat 29 Aug ",
    "The swap of Fri 21 Aug for Sat 22 Aug, with Paolo. It hasn't been applied, and approving it would lower what's due by ₱420.02.",
    "The swap of Mon 31 Aug for Sat 5 Sep, with Bea. It hasn't been applied, and approving it wouldn't change what's due.",
  ]
}

test "by the calendar, a swap just after the period is listed if the last shift runs into it" {
  // Thursday's shift is the last, and has 6 hours on Friday, which the swap makes a rest day.
  var sheet = example.sheet()
  sheet.period.last = aug(27)
  sheet.roster.swaps = [roster.Swap { day: aug(28), trade: :days(aug(29)) }]
  expect not letter_of(sheet).text().contains("The swap")

  sheet.rules.rest_day_rule = :calendar_day
  expect section(letter_of(sheet), "Approvals still missing").last()
    == "The swap of Fri 28 Aug for Sat 29 Aug. It hasn't been applied, and approving it would raise what's due by ₱313.80."

  sheet.roster.swaps[0].approved_by = "Joy"
  expect section(letter_of(sheet), "Approvals on record").last()
    == "The swap of Fri 28 Aug for Sat 29 Aug: Joy"
}

test "the working gives the rules and holidays that were used" {
  var sheet = example.sheet()
  sheet.rules.overtime_after = 450
  sheet.rules.night = hours("21:00-05:30")
  expect section(letter_of(sheet), "How this was worked out")[1..3] == [
    "Overtime begins after 7h 30m of work in a shift, and midnight doesn't restart that count. Night hours are 21:00–05:30, Manila time.",
    "Holidays run from midnight to midnight: Ninoy Aquino Day, 21 Aug (special non-working day); National Heroes Day, 31 Aug (regular holiday).",
  ]
}

test "a blank line is left out of the total only if something is due on it" {
  sheet = with_payslip(filled(), [right_basic])
  expect section(letter_of(sheet), "Lines left out of the total")
    == ["Night differential: ₱1,155.00 is due, and the payslip's amount wasn't entered."]
}

test "a line that paid for hours is left out of the total, though nothing is due on it" {
  sheet = with_payslip(filled(), [
    (:basic, Entry { minutes: 80 * 60, amount: 12_000 }),
    right_night,
    (:rest_day, Entry { minutes: 8 * 60 }),
  ])
  expect section(letter_of(sheet), "Lines left out of the total")
    == ["Rest day: ₱0.00 is due, and the payslip's amount wasn't entered."]
}
