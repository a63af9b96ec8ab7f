// A line that paid nothing has all of its hours named, whatever the other lines say.
import ./difference { Detail }
import ./example
import ./helpers {
  filled, hours, letter_of, nothing, outcome, right_basic, right_night, section, sep, stayed_on,
  with_payslip,
}
import ./holidays { Holiday }
import ./payslip { Entry }

test "a night differential of nothing names all 11 nights, whichever figures were entered" {
  for entry in [nothing, Entry { amount: 0 }, Entry { minutes: 0 }] {
    found = outcome(with_payslip(filled(), [right_basic, (:night, entry)]))
    [night] = found.differences else panic("one differs")
    expect night.caveat is none
    expect night.details.size == 11 and found.traced == "77h"
    expect night.details[0] == Detail {
      when: "Tue 1 Sep 22:00–00:00; Wed 2 Sep 00:00–02:00, 03:00–06:00",
      what: "7h left off this line, due at 10%",
      amount: "₱105.0000",
    }

    expect found.balance == (if entry.amount is none { 0 } else { 1_155 })
  }
}

const five_late_ends = [1, 2, 3, 4, 7].map(date => stayed_on(sep(date), 60))

test "overtime of nothing names all five mornings" {
  found = outcome(with_payslip(filled(shifts: five_late_ends), [
    right_basic,
    right_night,
    (:overtime, nothing),
  ]))
  expect (found.balance, found.traced) == (937.50, "5h")
  expect found.differences.map(it => it.details.size) == [5]
  expect found.differences[0].details[0] == Detail {
    when: "Wed 2 Sep 07:00–08:00",
    what: "1h left off this line, due at 125%",
    amount: "₱187.5000",
  }
}

test "a minute that's missing from two empty lines counts once" {
  found = outcome(with_payslip(filled(shifts: five_late_ends), [
    (:basic, nothing),
    (:night, nothing),
    (:overtime, nothing),
  ]))
  expect (found.balance, found.traced) == (15_292.50, "93h")
  expect found.differences.map(it => it.details.size) == [11, 11, 5]
}

test "a line that paid something is still traced beside an empty one" {
  paid = Entry { minutes: 60, amount: 187.50 }
  found = outcome(with_payslip(filled(shifts: [stayed_on(sep(1), 60), stayed_on(sep(2), 90)]), [
    right_basic,
    (:night, nothing),
    (:overtime, paid),
  ]))
  expect (found.balance, found.traced) == (1_436.25, "78h 30m")
  expect found.differences[0].details.size == 11
  expect found.differences[1].details.map(it => it.when) == ["Thu 3 Sep 07:00–08:30"]
}

test "emptying the example's night differential leaves its other lines as they were" {
  var sheet = example.sheet()
  var before = outcome(sheet).differences
  sheet.payslip[:night] = nothing
  var after = outcome(sheet)
  expect (after.balance, after.traced) == (3_335.96, "80h 15m")

  before.remove(1)
  night = after.differences.remove(1)
  expect after.differences == before
  expect night.details.map(it => it.what.cut(' ').0)
    == ["7h", "7h", "7h", "2h", "5h", "7h", "7h", "7h", "7h", "7h", "7h", "2h", "4h", "1h"]
}

test "an empty line keeps a cause that accounts for all of it, and has none otherwise" {
  var sheet = example.sheet()
  sheet.payslip[:night] = nothing
  expect section(letter_of(sheet), "Likely causes")[0]
    .ends_with("began. See basic pay, overtime, rest day, special day, regular holiday.")
}

test "an hour that another line overpaid by more is named on the empty line, but isn't underpaid" {
  // Payroll carried Monday's special day past midnight, for five night hours and one other.
  var sheet = with_payslip(filled(), [
    right_basic,
    (:night, nothing),
    (:special, Entry { minutes: 8 * 60, amount: 360 }),
  ])
  sheet.add_holiday(Holiday { day: sep(7), name: "Fiesta", kind: :special })
  found = outcome(sheet)
  expect found.differences[0].details.sum(it => it.what.cut('h').0.to_int() else 0) == 77
  expect found.differences[1].details.map(it => it.when) == ["Tue 8 Sep 00:00–02:00, 03:00–07:00"]
  expect found.traced == "72h"
}

test "an empty line whose rate is 0% has its hours named, and none of them is underpaid" {
  var sheet = with_payslip(filled(), [right_basic, (:night, nothing)])
  sheet.rules.night_extra = 0
  found = outcome(sheet)
  expect found.differences.map(it => it.details.size) == [11] and found.traced == "0h"
}

test "a stretch that the search cuts in two is still named whole" {
  // A count that restarted at midnight would reach overtime at 09:00, partway through 07:00–10:00.
  found = outcome(with_payslip(filled(shifts: [stayed_on(sep(1), 180)]), [(:overtime, nothing)]))
  expect found.differences[0].details.map(it => it.when) == ["Wed 2 Sep 07:00–10:00"]
  expect found.traced == "3h"
}

test "an empty line that's due less than a peso isn't put down to rounding" {
  var sheet = with_payslip(filled(), [right_basic, (:night, Entry { amount: 0 })])
  sheet.rules.night = hours("23:00-23:01")
  sheet.basic_pay.amount = 8_700
  found = outcome(sheet)
  night = found.differences.last() else panic("it differs")
  expect night.verdict == "₱0.92 short" and night.caveat is none
  expect night.details.size == 11
}
