import ./example
import ./helpers
import ./lines { Line }
import ./payslip { Entry }

fn letter_for(entries: List<(Line, Entry)>) -> Letter {
  sheet = Sheet { ..example.sheet(), payslip: Map.of(entries, entry => entry) }
  Letter.of(sheet, Report(sheet))
}

fn section(letter: Letter, heading: Str) -> List<Text> {
  letter.sections.first_where(it => it.title == heading)?.items else []
}

test "the example's claim names the hours behind each difference" {
  text = Letter.of(example.sheet(), Report(example.sheet())).text()
  expect text.contains("""
    3. Overtime: ₱795.35 short
    Due: 4h 45m, ₱1,640.98. On the payslip: 3h 30m, ₱845.63.
    - Thu 27 Aug 07:00–08:15: 1h 15m left off this line, due at 125% (₱251.4367…)
    - Mon 31 Aug 05:00–07:00: 2h paid at 169%, due at 338% (₱543.9080…)

    4. Rest day: ₱836.78 over
    Due: 4h, ₱836.78. On the payslip: 8h, ₱1,673.56.
    - Mon 31 Aug 00:00–02:00, 03:00–05:00: 4h put on this line by mistake, at 130% (−₱836.7816…)
    """)
  expect text.contains(
    "pay the remaining ₱2,056.81, which allows for the lines that were overpaid."
  )
  expect text.contains("₱28,000.00 a month × 12 ÷ 261 days ÷ 8 hours = ₱160.9195… an hour")
}

test "a blank payslip claims nothing, and says which lines were left out" {
  letter = letter_for([])
  expect letter.request.ends_with("no money is claimed.") and letter.differences.is_empty()
  expect section(letter, "Lines left out of the total").size == 6
}

test "an overpaid payslip claims nothing" {
  expect letter_for([(:special, Entry { amount: 500 })]).request.ends_with("No money is claimed.")
}

test "a difference that can't be traced says so, and lists the line's hours" {
  [item] = letter_for([(:special, Entry { minutes: 77 })]).differences else panic("one differs")
  expect item.verdict == "4h 43m missing" and item.hours.is_empty()
  expect item.caveat
    == "This couldn't be traced to particular hours. The line should cover Fri 21 Aug 00:00–02:00, 03:00–07:00."
}

test "a few centavos are claimed, and put down to rounding" {
  letter = letter_for([(:special, Entry { amount: 289.60 })])
  expect letter.request.ends_with("pay the remaining ₱0.06.")
  expect letter.differences[0].caveat == "This is small enough to come from rounding along the way."
}

test "hours that are traced can leave some of the money unexplained" {
  [item] =
    letter_for([(:special, Entry { minutes: 0, amount: 50 })]).differences else panic("one differs")
  expect item.caveat == "Apart from these hours, the line is ₱50.00 over."
}

test "when several shifts would fit, the claim says so and names no hours" {
  letter = letter_for([(:night, Entry { minutes: 70 * 60, amount: 1_301.52 })])
  expect letter.differences[0].hours.is_empty()
  expect letter.differences[0].caveat?.starts_with("The totals fit more than one set") == true
  expect section(letter, "Likely causes")[0]
    .contains("differential was left out (17 Aug, 18 Aug, 19 Aug, 22 Aug,")
}

test "the missing approvals are told apart" {
  var sheet = example.sheet()
  sheet.timesheet.put(helpers.worked(29, "20:00-05:00"))
  sheet.roster.swaps[0].approved_by = none
  expect section(Letter.of(sheet, Report(sheet)), "Approvals still missing")
      .map(it => it.cut('(').0)
    == [
      "8h outside the roster in the shift of Sat 22 Aug ",
      "1h 15m of overtime in the shift of Wed 26 Aug ",
      "1h of overtime and 8h outside the roster in the shift of Sat 29 Aug ",
      "The swap of Fri 21 Aug for Sat 22 Aug, with Paolo. It hasn't been applied, and approving it would lower what's due by ₱420.02.",
      "The swap of Mon 31 Aug for Sat 5 Sep, with Bea. It hasn't been applied, and approving it wouldn't change what's due.",
    ]
}
