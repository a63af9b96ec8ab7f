// Short ways to write days, times, shifts and sheets.
import time
import ./clock { Day, Hours, Span }
import ./difference { Difference }
import ./example
import ./letter { Letter }
import ./lines { Line }
import ./money { Amount, BasicPay, Pesos }
import ./payslip { Entry }
import ./report { Report }
import ./sheet { Period, Sheet }
import ./shift { Approval, Shift }
import ./stretches { minutes_in }
import ./time_off { Mark }
import ./typed
import ./words

// Reads a date such as "2027-02-16", and panics if there's no such day.
pub fn day_on(text: Str) -> Day {
  date = time.Date.parse(text) else panic("not a date")
  Day.of(date.day_number()) else panic("not a day that can be entered")
}

// These are dates in 2026, when 17 August is a Monday and 1 September is a Tuesday.
pub fn aug(date: Int) -> Day { day_on("2026-08-{date.zero_pad(2)}") }
pub fn sep(date: Int) -> Day { day_on("2026-09-{date.zero_pad(2)}") }
pub fn nov(date: Int) -> Day { day_on("2026-11-{date.zero_pad(2)}") }
pub fn dec(date: Int) -> Day { day_on("2026-12-{date.zero_pad(2)}") }

// Reads text such as "22:00-07:00".
pub fn hours(text: Str) -> Hours {
  (start, some(end)) = text.cut('-') else panic("hours need a dash")
  Hours {
    start: typed.read_time(start) else panic("not a time"),
    end: typed.read_time(end) else panic("not a time"),
  }
}

pub fn worked(day: Day, times: Str, breaks: List<Text> = []) -> Shift {
  span = hours(times).on(day)
  Shift { day, span, breaks: breaks.map(text => break_in(span, hours(text))) }
}

fn break_in(span: Span, pause: Hours) -> Span {
  from = clock.next_at(pause.start, span.from)
  Span { from, to: clock.next_at(pause.end, from) }
}

pub const usual_meal: List<Text> = ["02:00-03:00"]

pub fn approved(shift: Shift) -> Shift {
  Shift { ..copy shift, approval: Approval { reference: "Joy" } }
}

// The usual night, and then so many minutes of approved overtime.
pub fn stayed_on(day: Day, minutes: Int) -> Shift {
  var shift = worked(day, "22:00-07:00", breaks: usual_meal)
  shift.span.to += minutes
  approved(shift)
}

pub const approved_leave = Mark { kind: :leave, approved_by: "Joy" }

// A claim that has just these shifts and marks, and a blank payslip. It has the default rules and
// roster, and its monthly pay comes to 150 an hour.
pub fn unfilled(
  first: Day = sep(1),
  last: Day = sep(15),
  shifts: List<Shift> = [],
  marks: List<(Day, Mark)> = [],
) -> Sheet {
  var sheet = Sheet { period: Period { first, last }, basic_pay: BasicPay { amount: 26_100 } }
  for shift in shifts {
    sheet.timesheet.put(shift) catch _ { panic("they fit") }
  }

  for (day, mark) in marks { sheet.marks[day] = mark }
  sheet
}

// The same, with its other workdays filled from the roster.
pub fn filled(
  first: Day = sep(1),
  last: Day = sep(15),
  shifts: List<Shift> = [],
  marks: List<(Day, Mark)> = [],
) -> Sheet {
  var sheet = unfilled(first: first, last: last, shifts: shifts, marks: marks)
  sheet.fill_from_roster()
  sheet
}

// The same claim, on a fixed salary.
pub fn salaried(sheet: Sheet, amount: Amount = 26_100) -> Sheet {
  Sheet { ..copy sheet, basic_pay: BasicPay { amount, is_fixed: true } }
}

// The same claim, paid by the day.
pub fn daily(sheet: Sheet, amount: Amount = 1_200) -> Sheet {
  Sheet { ..copy sheet, basic_pay: BasicPay { amount, basis: :daily } }
}

// The same claim, with just these lines entered on Payslip.
pub fn with_payslip(sheet: Sheet, entries: List<(Line, Entry)>) -> Sheet {
  Sheet { ..copy sheet, payslip: Map.of(entries, entry => entry) }
}

// What's due for the 11 usual nights of 1 to 15 September.
pub const right_basic = (Line.basic, Entry { minutes: 88 * 60, amount: 13_200 })
pub const right_night = (Line.night, Entry { minutes: 77 * 60, amount: 1_155 })

pub const nothing = Entry { minutes: 0, amount: 0 }

pub fn letter_of(sheet: Sheet) -> Letter { Letter.of(sheet, Report(sheet)) }

pub fn section(letter: Letter, heading: Str) -> List<Text> {
  letter.sections.first_where(it => it.title == heading)?.items else []
}

// She's paid by the day. Thursday 3 September is half leave, and Monday the 7th is a paid holiday.
pub fn with_paid_time_off() -> Sheet {
  marks = [(sep(3), approved_leave), (sep(7), Mark { kind: :holiday })]
  daily(filled(shifts: [worked(sep(3), "22:00-02:00")], marks: marks))
}

// The example's claim, with just these lines on its payslip.
pub fn example_letter(entries: List<(Line, Entry)>) -> Letter {
  letter_of(with_payslip(example.sheet(), entries))
}

// `traced` is the time that's traced as underpaid.
pub data Outcome { balance: Pesos, traced: Text, differences: List<Difference> }

pub fn outcome(sheet: Sheet) -> Outcome {
  report = Report(sheet)
  Outcome {
    balance: report.balance(),
    traced: words.duration(minutes_in(report.underpaid_work())),
    differences: Letter.of(sheet, report).differences,
  }
}
