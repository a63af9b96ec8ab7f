import ./helpers { august, worked }

const late_august = Sheet {
  period: Period { first: august(16), last: august(31) },
  basic_pay: BasicPay { amount: 100, basis: :hourly },
}

test "the usual holidays can be dropped and added to" {
  var sheet = copy late_august
  sheet.added_holidays.push(Holiday { day: august(19), name: "Quezon City Day", kind: :special })
  sheet.dropped_holidays.extend(holidays.usual_on(august(21)))
  expect late_august.holidays().map(it => it.name) == ["Ninoy Aquino Day", "National Heroes Day"]
  expect sheet.holidays().map(it => it.name) == ["Quezon City Day", "National Heroes Day"]
}

test "the last shift is paid whole, with the holiday that follows the period" {
  var sheet = Sheet { ..late_august, period: Period { first: august(18), last: august(20) } }
  for date in [17, 20, 21] { sheet.timesheet.put(worked(date, "22:00-06:00")) }
  expect sheet.compare(sheet.stretches()).map(row => row.due.amount) == [800, 98, 0, 0, 180, 0]
}

test "a saved sheet whose shifts overlap isn't read" {
  var sheet = copy late_august
  (first, second) = (worked(17, "22:00-07:00"), worked(18, "08:00-15:00"))
  sheet.timesheet.put(first)
  sheet.timesheet.put(second)
  saved = json.encode(sheet)
  expect json.try_decode<Sheet>(saved) == sheet
  expect json.try_decode<Sheet>(saved.replace("{second.span.from}", "{first.span.to - 1}")) is none
}
