import json
import ./helpers { day_on, dec, filled, salaried, sep, unfilled, usual_meal, worked }
import ./money { Pesos }
import ./report { Report }
import ./saved_copy

fn basic(sheet: Sheet) -> Pesos { Report(sheet).rows[0].due.amount }

test "late December pays half the salary, however its holidays are listed" {
  var sheet = salaried(filled(first: dec(16), last: dec(31)))
  expect sheet.timesheet.shifts.size == 12
    and (basic(sheet), Report(sheet).total_due()) == (13_050, 18_678)
  sheet.rules.lists_holidays_in_full = true
  expect (basic(sheet), Report(sheet).total_due()) == (7_350, 18_678)

  sheet.rules.lists_holidays_in_full = false
  sheet.basic_pay.is_fixed = false
  expect basic(sheet) == 14_400 and Report(sheet).rows[0].due.minutes == 96 * 60
}

test "so does late February, and a whole month pays all of it" {
  february = salaried(filled(first: day_on("2027-02-16"), last: day_on("2027-02-28")))
  expect february.timesheet.shifts.size == 9 and basic(february) == 13_050
  expect basic(salaried(filled(last: sep(30)))) == 26_100
}

test "keeping to the roster earns just the salary, on any dates and however many workdays they have" {
  set_time_limit(120s)
  (first, days) = (sep(1) + 9 * each(0..40), each(13, 14, 15, 16, 28, 31))
  expect basic(salaried(filled(first: first, last: first + days - 1)))
    == (if days < 28 { 13_050 } else { 26_100 })
}

test "lateness and half a centavo of salary aren't rounded until the line's total" {
  late = [1, 2, 3].map(date => worked(sep(date), "22:07-07:00", breaks: usual_meal))
  sheet = filled(shifts: late)
  expect basic(salaried(sheet, amount: 28_000)) == 13_943.68

  // That's 14,000.015 less 56.3218…, where rounding the salary first would give 13,943.70.
  expect basic(salaried(sheet, amount: 28_000.03)) == 13_943.69
}

test "Basic pay never goes below zero" { expect basic(salaried(unfilled())) == 0 }

test "a saved copy with a fixed salary opens only if its period can have one" {
  days = each(1..=31)
  sheet = salaried(filled(last: sep(1) + days - 1))
  if days is 13..=16 | 28..=31 {
    expect saved_copy.read(json.encode(sheet)) == sheet
  } else {
    expect saved_copy.read(json.encode(sheet)) fails Problem { .. }
  }
}
