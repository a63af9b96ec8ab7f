// Short ways to write days, times, shifts and sheets.
import time
import ./clock { Day, Hours, Span }
import ./lines { Line }
import ./money { Amount, BasicPay }
import ./payslip { Entry }
import ./sheet { Period, Sheet }
import ./shift { Approval, Shift }
import ./time_off { Mark }

// Reads a date such as "2027-02-16", and panics if there's no such day.
pub fn day_on(text: Str) -> Day {
  date = time.Date.parse(text) else panic("not a date")
  Day.of(date.day_number()) else panic("not a day that can be entered")
}

// These are dates in 2026, when 17 August is a Monday and 1 September is a Tuesday.
pub fn aug(date: Int) -> Day { day_on("2026-08-{date.zero_pad(2)}") }
pub fn sep(date: Int) -> Day { day_on("2026-09-{date.zero_pad(2)}") }
pub fn nov(date: Int) -> Day { day_on("2026-11-{date.zero_pad(2)}") }
pub fn dec(date: Int) -> Day { day_on("2026-12-{date.zero_pad(2)}") }

// Reads text such as "22:00-07:00".
pub fn hours(text: Str) -> Hours {
  (start, some(end)) = text.cut('-') else panic("hours need a dash")
  Hours {
    start: clock.read_time(start) else panic("not a time"),
    end: clock.read_time(end) else panic("not a time"),
  }
}

pub fn worked(day: Day, times: Str, breaks: List<Text> = []) -> Shift {
  span = hours(times).on(day)
  Shift { day, span, breaks: breaks.map(text => break_in(span, hours(text))) }
}

fn break_in(span: Span, pause: Hours) -> Span {
  from = clock.next_at(pause.start, span.from)
  Span { from, to: clock.next_at(pause.end, from) }
}

// A claim for 1 to 15 September, at 150 an hour, that has just these shifts.
pub fn september_with(shifts: [Shift]) -> Sheet {
  var sheet = Sheet {
    period: Period { first: sep(1), last: sep(15) },
    basic_pay: BasicPay { amount: 26_100 },
  }

  for shift in shifts {
    sheet.timesheet.put(shift) catch _ { panic("they fit") }
  }

  sheet
}

// That claim with these marks, and with its other workdays filled from the roster.
pub fn september_marked(marks: List<(Day, Mark)>, shifts: List<Shift> = []) -> Sheet {
  var sheet = september_with(shifts)
  for (day, mark) in marks { sheet.marks[day] = mark }
  sheet.fill_from_roster()
  sheet
}

// The same claim, on a fixed salary.
pub fn salaried(sheet: Sheet, amount: Amount = 26_100) -> Sheet {
  Sheet { ..copy sheet, basic_pay: BasicPay { amount, is_fixed: true } }
}

// The same claim, paid by the day.
pub fn daily(sheet: Sheet, amount: Amount = 1_200) -> Sheet {
  Sheet { ..copy sheet, basic_pay: BasicPay { amount, basis: :daily } }
}

// A claim at 1,200 a day, with its workdays filled from the roster.
pub fn filled_daily(first: Day, last: Day) -> Sheet {
  var sheet = Sheet { ..daily(september_with([])), period: Period { first, last } }
  sheet.fill_from_roster()
  sheet
}

pub const approved_leave = Mark { kind: :leave, approved_by: "Joy" }

// That claim with its 11 rostered shifts. `overtime` has dates and their approved minutes. Basic
// pay is right, unless `entries` has it.
pub fn september(entries: List<(Line, Entry)>, overtime: List<(Int, Int)> = []) -> Sheet {
  var sheet = september_with([])
  sheet.fill_from_roster()
  for (date, minutes) in overtime {
    var longer = copy (sheet.timesheet.shifts.get(sep(date)) else panic("it's a workday"))
    longer.span.to += minutes
    longer.approval = Approval { reference: "Joy" }
    sheet.timesheet.put(longer) catch _ { panic("they fit") }
  }

  sheet.payslip[:basic] = Entry { minutes: 88 * 60, amount: 13_200 }
  for (line, entry) in entries { sheet.payslip[line] = entry }
  sheet
}
