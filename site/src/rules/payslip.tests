test "hours can be decimal or have a colon" {
  expect ["7.5", "7:30", " 7.50 ", "7.33", "7.3333", "0", "88"].map(read_hours)
    == [450, 450, 450, 440, 440, 0, 5280]
  for typed in ["", "-1", "7:60", "7:5", "seven", "9999", "99999999999999"] {
    expect read_hours(typed) is none
  }
}

test "hours that were printed to two places give back their minutes" (minutes: PaidMinutes) {
  hundredths = (minutes * 100 + 30) / 60
  expect read_hours("{hundredths / 100}.{(hundredths % 100).zero_pad(2)}") == minutes
}

test "an amount can have a peso sign and thousands, but no third decimal" {
  for typed in ["14160.9", "14,160.90", " ₱ 14,160.90"] { expect read_amount(typed) == 14_160.90 }
  for typed in ["", "160,92", "1.234,50", "1.005", "-5", "lots"] {
    expect read_amount(typed) is none
  }
}

test "no text makes the readers panic" (typed: Text) {
  _ = read_hours(typed)
  _ = read_amount(typed)
}

test "an overpaid line counts against a short one, and a blank line doesn't count" {
  due = Total { minutes: 60, weight: 60_000_000, amount: 100 }
  rows = [
    Comparison { line: :basic, due, paid: Entry { amount: 110 } },
    Comparison { line: :night, due, paid: Entry { amount: 0 } },
    Comparison { line: :overtime, due, paid: Entry {} },
    Comparison { line: :special, due, paid: Entry { minutes: 30 } },
  ]

  expect balance(rows) == 90
  expect rows.map(row => row.differs()) == [true, true, false, true]
}
