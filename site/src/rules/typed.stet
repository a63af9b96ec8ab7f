// Reads all that she types: times, dates, hours, amounts and percents.
import time
import ./clock { ClockTime, Day, Hours, Span }
import ./money { Amount, DaysPerYear, HoursPerDay, Pesos }
import ./pay_rules { BreakMinutes, DayPercent, ExtraPercent, ShiftMinutes }
import ./payslip { PaidMinutes }
import ./words

// Says in a sentence what's wrong with something that she typed.
pub data Problem { message: Text }

// `what` names the field, as in "the clock-in".
pub fn clock_time(text: Str, what: Str) -> ClockTime {
  if text.is_blank() { fail Problem { message: "Enter {what}." } }
  read_time(text) else fail Problem { message: "Write {what} as a time, such as 22:00 or 10pm." }
}

pub fn day(date: time.Date?, what: Str) -> Day {
  chosen = date else fail Problem { message: "Choose {what}." }
  clock.day_from(chosen) else fail Problem { message: "Check the year of {what}." }
}

pub data TypedHours { start: Text = "", end: Text = "" }

pub fn TypedHours.of(span: Span) -> TypedHours {
  TypedHours { start: words.clock_time(span.from), end: words.clock_time(span.to) }
}

pub fn TypedHours.is_blank(self) -> Bool { @start.is_blank() and @end.is_blank() }

pub fn TypedHours.read(self, what: Str) -> Hours {
  from = clock_time(@start, "the start of {what}")
  to = clock_time(@end, "the end of {what}")
  if from == to {
    fail Problem { message: "The start and end of {what} can't be the same." }
  }

  Hours { start: from, end: to }
}

pub fn TypedHours.read_shift(self, what: Str) -> Hours {
  if why_not_a_start(@start, what) is some(message) { fail Problem { message } }
  @read(what)
}

// Why this time can't start a shift, if it can't. A start is put on a date, where 24:00 would be
// taken for its beginning, a day early.
pub fn why_not_a_start(text: Str, what: Str) -> Text? {
  if not is_end_of_day(text) { return none }
  "The start of {what} can't be 24:00. Write 00:00 and check the date."
}

// Each reader below gives none for text that doesn't fit, and leaves its caller to say why.

// Reads "22:00", "2200", "22", "10pm" or "10:00 PM". "24:00" is midnight.
pub fn read_time(entered: Str) -> ClockTime? {
  text = entered.lower_ascii().replace(" ", "")
  if text.strip_suffix("am") is some(digits) { return read_half_day(digits) }
  if text.strip_suffix("pm") is some(digits) { return try read_half_day(digits) + 12 * 60 }
  if is_end_of_day(text) { return 0 }
  (hour, minute) = try read_digits(text)
  ClockTime.of(hour * 60 + minute)
}

// Whether it's "24:00", however that's written.
fn is_end_of_day(entered: Str) -> Bool { read_digits(entered.replace(" ", "")) == (24, 0) }

fn read_half_day(text: Str) -> ClockTime? {
  (hour, minute) = try read_digits(text)
  if 1 <= hour <= 12 { hour % 12 * 60 + minute } else { none }
}

fn read_digits(text: Str) -> (Int, Int)? {
  (before, after) = text.cut(':')
  if after is some(minutes) and (minutes.size != 2 or before.is_empty()) { return none }
  digits = "{before}{after else ""}"
  if digits.size > 4 { return none }
  number = Int(try digits.parse_digits(10))
  if digits.size <= 2 { return (number, 0) }
  if number % 100 < 60 { (number / 100, number % 100) } else { none }
}

// Reads hours as a payslip prints them, such as "7.5" or "7:30", to the nearest minute.
pub fn read_hours(entered: Str) -> PaidMinutes? {
  text = entered.trim()
  if text.cut(':') is (whole, some(part)) {
    if whole.size > 4 or part.size != 2 { return none }
    minutes = Int(try part.parse_digits(10))
    return if minutes < 60 {
      PaidMinutes.of(Int(try whole.parse_digits(10)) * 60 + minutes)
    } else {
      none
    }
  }

  hours = try DecimalHours.read(text)
  if 0 <= hours <= 9999 { PaidMinutes.of((hours * 60).to_int(:half_up)) } else { none }
}

type DecimalHours = Decimal(4)

// Reads an amount as a payslip prints it, such as "₱14,160.92". Commas only separate thousands, so
// "160,92" is refused rather than read as a hundred times too much.
pub fn read_amount(entered: Str) -> Amount? {
  text = (entered.trim().strip_prefix("₱") else entered).trim()
  (whole, _) = text.cut('.')
  groups = whole.split(',').list()
  if groups[1..].any(group => group.size != 3) or text[whole.size..].has(',') { return none }
  Amount.of(try Pesos.read(text.replace(",", "")))
}

fn read_whole(text: Str) -> Int? { (text.trim().strip_suffix("%") else text).trim().to_int() }

pub fn read_day_percent(text: Str) -> DayPercent? { DayPercent.of(try read_whole(text)) }

pub fn read_extra_percent(text: Str) -> ExtraPercent? { ExtraPercent.of(try read_whole(text)) }

pub fn read_break_minutes(text: Str) -> BreakMinutes? { BreakMinutes.of(try read_whole(text)) }

pub fn read_shift_length(text: Str) -> ShiftMinutes? { ShiftMinutes.of(try read_hours(text)) }

pub fn read_days_per_year(text: Str) -> DaysPerYear? { DaysPerYear.of(try read_whole(text)) }

pub fn read_hours_per_day(text: Str) -> HoursPerDay? { HoursPerDay.of(try read_whole(text)) }

pub fn read_pay(text: Str) -> Amount? {
  amount = try read_amount(text)
  if amount > 0 { amount } else { none }
}
