import ./helpers {
  example_letter, filled, letter_of, outcome, right_basic, section, sep, stayed_on, with_payslip,
}
import ./lines { Line }

test "a difference that can't be traced says so, and lists the line's hours" {
  [item] = example_letter([(:special, Entry { minutes: 77 })]).differences else panic("one differs")
  expect item.verdict == "4h 43m missing" and item.details.is_empty()
  expect item.caveat
    == "This couldn't be traced to particular hours. The line should cover Fri 21 Aug 00:00–02:00, 03:00–07:00."
}

test "a few centavos are claimed, and put down to rounding" {
  letter = example_letter([(:special, Entry { amount: 289.60 })])
  expect letter.request.ends_with("pay the remaining ₱0.06.")
  expect letter.differences[0].caveat == "This is small enough to come from rounding along the way."
}

test "hours that differ aren't put down to rounding, however little money does" {
  found = outcome(with_payslip(filled(), [
    right_basic,
    (:night, Entry { minutes: 77 * 60 - 1, amount: 1_154.75 }),
  ]))
  expect found.differences[0].caveat?.starts_with("This couldn't be traced") == true
}

test "hours that are traced can leave some of the money unexplained" {
  [item] = example_letter([(:special, Entry { minutes: 0, amount: 50 })]).differences
    else panic("one differs")
  expect item.caveat == "Apart from these hours, the line is ₱50.00 over."
}

test "when several shifts would fit, the claim says so and names no hours" {
  letter = example_letter([(:night, Entry { minutes: 70 * 60, amount: 1_301.52 })])
  expect letter.differences[0].details.is_empty()
  expect letter.differences[0].caveat?.starts_with("The totals fit more than one set") == true
  expect section(letter, "Likely causes")[0]
    .contains("differential was left out (17 Aug, 18 Aug, 19 Aug, 22 Aug,")
}

test "a line with nothing due says that none of her hours belong on it" {
  found =
    outcome(with_payslip(filled(), [right_basic, (:rest_day, Entry { minutes: 7, amount: 50 })]))
  expect found.differences[0].caveat == "None of the hours that I entered belong on this line."
}

test "a cause appears to be so only if no other fits" {
  for (entry, start) in [
    (
      (Line.overtime, Entry { minutes: 60 }),
      "It appears that a shift's overtime was left out (2 Sep).",
    ),
    (
      (Line.night, Entry { minutes: 70 * 60 }),
      "It may be that a shift's night differential was left out (1 Sep, 2 Sep,",
    ),
  ] {
    sheet = with_payslip(filled(shifts: [stayed_on(sep(1), 60), stayed_on(sep(2), 90)]), [
      right_basic,
      entry,
    ])
    [cause] = section(letter_of(sheet), "Likely causes") else panic("there's one")
    expect cause.starts_with(start)
  }
}
