test "an overpaid line counts against a short one, and a blank line doesn't count" {
  due = Total { minutes: 60, weight: 60_000_000, amount: 100 }
  rows = [
    Comparison { line: :basic, due, paid: Entry { amount: 110 } },
    Comparison { line: :night, due, paid: Entry { amount: 0 } },
    Comparison { line: :overtime, due, paid: Entry {} },
    Comparison { line: :special, due, paid: Entry { minutes: 30 } },
  ]

  expect balance(rows) == 90
  expect rows.map(row => row.differs()) == [true, true, false, true]
}
