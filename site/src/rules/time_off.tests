import ./helpers { hours, sep, unfilled, usual_meal, worked }
import ./report { Report }
import ./roster { Swap }
import ./sheet { Sheet }

fn minutes_off(sheet: Sheet, dates: [Int]) -> List<Int?> {
  workdays = Report(sheet).workdays
  dates.map(date => workdays.first_where(it => it.day == sep(date))?.time_off())
}

test "staying on makes up for a late start, but another day's overtime doesn't" {
  sheet = unfilled(shifts: [
    worked(sep(1), "22:30-07:00", breaks: usual_meal),
    worked(sep(2), "22:30-07:30", breaks: usual_meal),
    worked(sep(3), "22:00-08:00", breaks: usual_meal),
  ])
  expect minutes_off(sheet, [1, 2, 3, 4, 5]) == [30, 0, 0, 480, none]
}

test "normal hours leave out rostered overtime and an unpaid meal, and keep a paid one" {
  var sheet = unfilled()
  sheet.roster.publish(sep(1), :work(hours("20:00-08:00")))
  sheet.roster.publish(sep(2), :work(hours("22:00-04:00")))
  expect minutes_off(sheet, [1, 2]) == [480, 300]
  sheet.rules.longest_paid_break = 60
  expect minutes_off(sheet, [1, 2]) == [480, 360]
}

test "a marked workday isn't filled, but a rest day that's given hours is, whatever its mark" {
  var sheet = unfilled()
  sheet.roster.swaps = [
    Swap { day: sep(5), trade: :hours(hours("22:00-07:00")), approved_by: "Joy" },
  ]
  for date in [3, 5] { sheet.marks[sep(date)] = Mark { kind: :unpaid } }
  expect not sheet.unfilled_days().has(sep(3)) and sheet.unfilled_days().has(sep(5))
  expect minutes_off(sheet, [3, 5]) == [480, none]

  sheet.fill_from_roster()
  expect sheet.timesheet.shifts.size == 11 and not sheet.timesheet.shifts.has(sep(3))
}
