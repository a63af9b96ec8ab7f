import ./example
import ./helpers { aug, hours, letter_of, sep, unfilled, usual_meal, worked }
import ./lines
import ./report { Report }

const saturday = sep(5)

// Her only shift is on this day, which an approved swap gives the usual night's hours.
fn night_for_bea(day: Day, end: Str = "07:00") -> Sheet {
  var sheet = unfilled(shifts: [worked(day, "22:00-{end}", breaks: usual_meal)])
  trade = roster.Trade.hours(hours("22:00-07:00"))
  sheet.roster.swaps = [Swap { day, trade, colleague: "Bea", approved_by: "Joy" }]
  sheet
}

fn lines_due(sheet: Sheet) -> List<(lines.Line, Int, Pesos)> {
  Report(sheet).rows
    .filter(row => row.due.minutes > 0)
    .map(row => (row.line, row.due.minutes / 60, row.due.amount))
}

test "a rest day that's given a colleague's hours keeps its pay, and needs no other approval" {
  sheet = night_for_bea(saturday)
  expect lines_due(sheet) == [(:night, 7, 136.50), (:rest_day, 8, 1_560)]
  expect Report(sheet).total_due() == 1_696.50 and Report(sheet).missing_approvals() == 0
}

test "only the overtime after those hours lacks an approval" {
  sheet = night_for_bea(saturday, end: "08:00")
  expect lines_due(sheet) == [(:night, 7, 136.50), (:overtime, 1, 253.50), (:rest_day, 8, 1_560)]
  expect Report(sheet).unapproved.flat_map(it => it.stretches).map(it => it.span)
    == [hours("07:00-08:00").on(sep(6))]
}

test "while that swap is waiting, two approvals are missing and the same is due" {
  var sheet = night_for_bea(saturday)
  sheet.roster.swaps[0].approved_by = none
  expect Report(sheet).total_due() == 1_696.50 and Report(sheet).missing_approvals() == 2
  expect letter_of(sheet).text().contains("approving it wouldn't change what's due")
}

test "by the calendar, a Sunday that's given hours is a rest day until midnight" {
  var sheet = night_for_bea(sep(6))
  sheet.rules.rest_day_rule = :calendar_day
  expect lines_due(sheet) == [(:basic, 6, 900), (:night, 7, 114), (:rest_day, 2, 390)]
  expect Report(sheet).total_due() == 1_404
}

test "a Saturday that's swapped for a Friday is a workday" {
  var sheet = night_for_bea(saturday)
  sheet.roster.swaps = [Swap { day: sep(4), trade: :days(saturday), approved_by: "Joy" }]
  expect Report(sheet).total_due() == 1_305
}

test "a swap that's waiting says how it would change the pay, and one in another period isn't listed" {
  var sheet = example.sheet()
  sheet.basic_pay = money.BasicPay { amount: 100, basis: :hourly }
  sheet.roster.swaps[0].approved_by = none
  sheet.roster.swaps[1].day = aug(10)
  sheet.timesheet.put(worked(aug(22), "08:00-16:00"))
  expect Report(sheet).waiting_swaps.map(it => (it.swap.colleague, it.effect)) == [("Paolo", -240)]
}
