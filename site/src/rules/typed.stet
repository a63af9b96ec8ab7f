// Reads what's typed in a form, and says in a sentence what's wrong with it.
import time
import ./clock { ClockTime, Day, Hours, Span }
import ./money { Amount, DaysPerYear, HoursPerDay }
import ./pay_rules { BreakMinutes, DayPercent, ExtraPercent, ShiftMinutes }
import ./payslip
import ./words

pub data Problem { message: Text }

// `what` names the field, as in "the clock-in".
pub fn clock_time(text: Str, what: Str) -> ClockTime {
  if text.is_blank() { fail Problem { message: "Enter {what}." } }
  clock.read_time(text)
    else fail Problem { message: "Write {what} as a time, such as 22:00 or 10pm." }
}

pub fn day(date: time.Date?, what: Str) -> Day {
  chosen = date else fail Problem { message: "Choose {what}." }
  clock.day_from(chosen) else fail Problem { message: "Check the year of {what}." }
}

pub data TypedHours { start: Text = "", end: Text = "" }

pub fn TypedHours.of(span: Span) -> TypedHours {
  TypedHours { start: words.clock_time(span.from), end: words.clock_time(span.to) }
}

pub fn TypedHours.is_blank(self) -> Bool { @start.is_blank() and @end.is_blank() }

pub fn TypedHours.read(self, what: Str) -> Hours {
  from = clock_time(@start, "the start of {what}")
  to = clock_time(@end, "the end of {what}")
  if from == to {
    fail Problem { message: "The start and end of {what} can't be the same." }
  }

  Hours { start: from, end: to }
}

// A shift's start is put on a date, where 24:00 would be taken for its beginning, a day early.
pub fn TypedHours.read_shift(self, what: Str) -> Hours {
  if clock.is_end_of_day(@start) { fail Problem { message: start_at_24(what) } }
  @read(what)
}

pub fn start_at_24(what: Str) -> Text {
  "The start of {what} can't be 24:00. Write 00:00 and check the date."
}

// The readers below are for fields that stand alone. Each gives none for text that doesn't fit.

fn whole(text: Str) -> Int? { (text.trim().strip_suffix("%") else text).trim().to_int() }

pub fn day_percent(text: Str) -> DayPercent? { DayPercent.of(try whole(text)) }

pub fn extra_percent(text: Str) -> ExtraPercent? { ExtraPercent.of(try whole(text)) }

pub fn break_minutes(text: Str) -> BreakMinutes? { BreakMinutes.of(try whole(text)) }

pub fn shift_length(text: Str) -> ShiftMinutes? { ShiftMinutes.of(try payslip.read_hours(text)) }

pub fn days_per_year(text: Str) -> DaysPerYear? { DaysPerYear.of(try whole(text)) }

pub fn hours_per_day(text: Str) -> HoursPerDay? { HoursPerDay.of(try whole(text)) }

pub fn pay(text: Str) -> Amount? {
  amount = try payslip.read_amount(text)
  if amount > 0 { amount } else { none }
}
