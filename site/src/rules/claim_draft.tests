import ./helpers { dec, unfilled }

test "a new claim is for the last half month that has ended" {
  for (today, expected) in [
    ("2027-01-08", ["2026-12-16", "2026-12-31"]),
    ("2028-03-15", ["2028-02-16", "2028-02-29"]),
    ("2027-01-16", ["2027-01-01", "2027-01-15"]),
  ] {
    draft = ClaimDraft.following(unfilled(), time.Date.parse(today) else panic("a date"))
    expect [draft.first, draft.last] == expected.map(date => time.Date.parse(date))
  }
}

test "opening the details and saving them changes nothing" (pay: BasicPay) {
  sheet = Sheet {
    period: Period { first: dec(1), last: dec(31) },
    basic_pay: BasicPay {
      ..pay,
      amount: max(pay.amount, 0.01),
      is_fixed: pay.is_fixed and pay.basis == :monthly,
    },
    employee: "Ana",
    employer: "Northlight",
  }

  expect ClaimDraft.of(sheet).applied_to(sheet) == sheet
}
