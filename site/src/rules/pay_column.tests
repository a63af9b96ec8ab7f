import ./clerk
import ./drawn { first_salaried, sheets_tried }
import ./helpers { daily, filled, salaried, sep, unfilled, worked }
import ./roster { Swap }

fn column_of(sheet: Sheet) -> PayColumn { PayColumn(sheet, Report(sheet)) }

fn expect_agreement(sheet: Sheet) {
  (column, pay) = (column_of(sheet), sheet.basic_pay)
  expect column.days.map(it => (Int(it.day), it.amount.units)) == clerk.day_pay(sheet)
  expect column.total.units == clerk.total_due(sheet)
  if pay.is_fixed {
    (fixed, basic) = clerk.salary_parts(sheet)
    expect column.salary?.units == clerk.nearest_centavo(fixed, pay)
    expect column.put_back.units == clerk.nearest_centavo(max(0, -basic), pay)
  } else {
    expect column.salary is none and column.put_back == 0
  }

  // Each figure and each of the six lines can be half a centavo out.
  figures = column.days.map(it => it.amount) + [column.salary else 0, column.put_back]
  expect figures.sum(it => it) + column.rounding == column.total
  expect 2 * column.rounding.units.abs() <= figures.size + 6
}

test "every figure agrees with the clerk, and they add up" {
  set_time_limit(120s)
  expect_agreement(drawn.sheet(each(0..sheets_tried)))
}

test "they agree under extreme rules too" (seed: u32, rules: PayRules) {
  set_time_limit(120s)
  expect_agreement(Sheet { ..drawn.sheet(seed), rules })
}

test "nothing on the payslip changes a figure" (seed: u32, entry: Entry) {
  set_time_limit(120s)
  for sheet in [drawn.sheet(seed), drawn.sheet(first_salaried + seed % 100)] {
    var paid = copy sheet
    for line in [Line.basic, Line.all[seed % 6]] { paid.payslip[line] = entry }
    expect column_of(paid) == column_of(sheet)
  }
}

test "equal shifts show equal pay, and the odd centavos are left to rounding" {
  // A night is ₱755.8125. Basic pay is ₱7,645.00, and Night differential ₱668.9375.
  column = column_of(daily(filled(), amount: 695))
  expect column.days.size == 11 and column.days.all(it => it.amount == 755.81)
  expect (column.rounding, column.total) == (0.03, 8_313.94)
}

test "half a centavo goes up, even when it's taken from a salary" {
  // An hour is ₱86.875, and she leaves an hour early.
  sheet = salaried(filled(shifts: [worked(sep(1), "08:00-15:00")]), amount: 15_116.25)
  expect (column_of(sheet).salary, column_of(sheet).on(sep(1))) == (some(7_558.13), some(-86.87))
}

test "a rest day has no figure for a shift that runs into it, for hours that it's given or for a break" {
  var sheet = daily(filled(shifts: [worked(sep(12), "10:00-11:00", breaks: ["10:00-11:00"])]))
  sheet.rules.rest_day_rule = :calendar_day
  sheet.roster.swaps = [Swap { day: sep(6), trade: :hours(sheet.rules.night), approved_by: "Joy" }]
  expect [4, 5, 6, 12].map(date => column_of(sheet).on(sep(date)))
    == [some(1_597.50), none, none, none]
}

test "nothing is put back if Basic pay comes to just zero" {
  var sheet = salaried(unfilled(shifts: [worked(sep(1), "08:00-09:00")]))
  expect (column_of(sheet).put_back, column_of(sheet).total) == (0, 0)
  sheet.timesheet.put(worked(sep(1), "08:00-08:59"))
  expect (column_of(sheet).put_back, column_of(sheet).total) == (2.50, 0)
}
