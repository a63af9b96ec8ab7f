import ./drawn
import ./helpers { aug, worked }

const late_august = Sheet {
  period: Period { first: aug(16), last: aug(31) },
  basic_pay: BasicPay { amount: 100, basis: :hourly },
}

test "the usual holidays can be dropped and added to" {
  var sheet = copy late_august
  sheet.added_holidays.push(Holiday { day: aug(19), name: "Quezon City Day", kind: :special })
  sheet.dropped_holidays.extend(holidays.usual_on(aug(21)))
  expect late_august.holidays().map(it => it.name) == ["Ninoy Aquino Day", "National Heroes Day"]
  expect sheet.holidays().map(it => it.name) == ["Quezon City Day", "National Heroes Day"]
}

test "the last shift is paid whole, with the holiday that follows the period" {
  var sheet = Sheet { ..late_august, period: Period { first: aug(18), last: aug(20) } }
  for date in [17, 20, 21] { sheet.timesheet.put(worked(aug(date), "22:00-06:00")) }
  expect sheet.compare(sheet.stretches()).map(row => row.due.amount) == [800, 98, 0, 0, 180, 0]
}

test "a saved sheet whose shifts overlap isn't read" {
  var sheet = copy late_august
  (first, second) = (worked(aug(17), "22:00-07:00"), worked(aug(18), "08:00-15:00"))
  sheet.timesheet.put(first)
  sheet.timesheet.put(second)
  saved = json.encode(sheet)
  expect json.try_decode<Sheet>(saved) == sheet
  expect json.try_decode<Sheet>(saved.replace("{second.span.from}", "{first.span.to - 1}")) is none
}

test "any sheet reads back as it was saved" {
  set_time_limit(120s)
  sheet = drawn.sheet(each(0..drawn.sheets_tried))
  expect json.try_decode<Sheet>(json.encode(sheet)) == sheet
}

test "a holiday that's removed is gone, and can be put back once" {
  var sheet = copy late_august
  [ninoy, heroes] = late_august.holidays() else panic("there are two")
  for _ in 0..2 {
    sheet.remove_holiday(heroes)
    expect sheet.holidays() == [ninoy]
    sheet.add_holiday(heroes)
    expect sheet.add_holiday(heroes) fails HolidayRefusal.already_listed
    expect sheet.holidays() == [ninoy, heroes]
  }
}

test "a holiday that lasts two days can have one name" {
  var sheet = copy late_august
  for date in [18, 19] {
    sheet.add_holiday(Holiday { day: aug(date), name: "Fiesta", kind: :special })
  }

  expect sheet.holidays().count(it => it.name == "Fiesta") == 2
}

// The rest of this file compares the sheet with a payroll clerk who goes minute by minute, and uses
// none of the code above.

type Length = Int where 1 <= it <= 1440
type Offset = Int where 0 <= it < 1440

data Night { start: Offset, length: Length, breaks: List<(Offset, u8)> }

fn Night.shift(self) -> Shift {
  from = clock.midnight(aug(30)) + @start
  to = from + @length
  breaks = @breaks.filter(pause => pause.0 < @length).map(((offset, length)) => clock.Span {
    from: from + offset,
    to: min(to, from + offset + length + 1),
  })

  Shift { day: aug(30), span: clock.Span { from, to }, breaks }
}

// Sunday the 30th is a rest day and Monday is a regular holiday. The pay is in millionths of a
// minute.
fn clerk(night: Night, rules: PayRules) -> Int {
  var pay = 0, count = 0
  for i in 0..night.length {
    is_unpaid = night.breaks.any(((offset, length)) => {
      end = min(night.length, offset + length + 1)
      offset <= i < end and end - offset > rules.longest_paid_break
    })

    if is_unpaid { continue }
    count += 1

    is_monday = night.start + i >= 1440
    is_rest = not is_monday or rules.rest_day_rule == :whole_shift
    day = if not is_monday {
      rules.rest_day
    } else if is_rest {
      rules.regular.rest_day
    } else {
      rules.regular.workday
    }

    overtime = if count > rules.overtime_after { rules.premium_overtime } else { 0 }
    into_night = (night.start + i - rules.night.start + 1440) % 1440
    is_night = into_night < (rules.night.end - rules.night.start + 1440) % 1440
    pay += day * (100 + overtime) * (100 + (if is_night { rules.night_extra } else { 0 }))
  }

  pay
}

test "the lines add up to what a clerk gets, under any rules" (night: Night, rules: PayRules) {
  var sheet = Sheet { ..late_august, rules }
  sheet.timesheet.put(night.shift())
  rows = sheet.compare(sheet.stretches())
  exact = clerk(night, rules)
  expect rows.sum(row => row.due.weight) == exact

  // At 100 an hour a centavo is 6,000 millionths of a minute, and six lines are each rounded.
  expect (rows.sum(row => row.due.amount.units) * 6000 - exact).abs() <= 6 * 3000
}
