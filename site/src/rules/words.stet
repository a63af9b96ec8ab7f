// How days, times and money are written, both on the page and in the claim.
import time
import ./clock { Hours, Span }
import ./holidays { DayType }
import ./money { Pesos, Unrounded }
import ./pay_rules { PayRules, Premiums }
import ./roster
import ./sheet { Period }
import ./time_off { Workday }

pub fn date(day: Int) -> Text {
  found = clock.date_of(day)
  "{found.day} {time.month_names[found.month - 1].first_bytes(3)}"
}

pub fn day(number: Int) -> Text { "{roster.weekday_of(number).label} {date(number)}" }

pub fn period(dates: Period) -> Text {
  "{date(dates.first)} to {date(dates.last)} {clock.date_of(dates.last).year}"
}

pub fn clock_time(minute: Int) -> Text {
  shown = clock.time_of(minute)
  "{(shown / 60).zero_pad(2)}:{(shown % 60).zero_pad(2)}"
}

pub fn hours(times: Hours) -> Text { "{clock_time(times.start)}–{clock_time(times.end)}" }

pub fn span(times: Span) -> Text { "{clock_time(times.from)}–{clock_time(times.to)}" }

// Spans that are in order, with those that meet on one day joined: "Fri 21 Aug 00:00–02:00,
// 03:00–07:00".
pub fn dated_spans(spans: [Span]) -> Text {
  var joined = List<Span>()
  for next in spans {
    if joined.last()?.to == next.from and clock.time_of(next.from) != 0 {
      joined[joined.size - 1].to = next.to
    } else {
      joined.push(next)
    }
  }

  var text = "", last_day: Int? = none
  for part in joined {
    on_day = clock.day_of(part.from)
    text += if last_day == on_day {
      ", "
    } else {
      "{if last_day is none { "" } else { "; " }}{day(on_day)} "
    }

    text += span(part)
    last_day = on_day
  }

  text
}

pub fn duration(minutes: Int) -> Text {
  (whole, rest) = (minutes.abs() / 60, minutes.abs() % 60)
  if rest == 0 { "{whole}h" } else if whole == 0 { "{rest}m" } else { "{whole}h {rest}m" }
}

// Such as "8h of paid leave".
pub fn time_off(workday: Workday) -> Text {
  kind = match workday.mark?.kind {
    some(:leave) => "paid leave"
    some(:holiday) => "paid holiday"
    some(:unpaid) | none => "unpaid time off"
  }

  "{duration(workday.time_off())} of {kind}"
}

// Such as "Paid leave · 4h off". There's nothing to say of a full day that has no mark.
pub fn mark_and_length(workday: Workday) -> Text? {
  length = "{duration(workday.time_off())} off"
  if workday.mark is some(mark) { return "{mark.kind.label} · {length}" }
  if workday.time_off() > 0 { length } else { none }
}

// As it's typed in a field, such as "7:30".
pub fn typed_duration(minutes: Int) -> Text { "{minutes / 60}:{(minutes % 60).zero_pad(2)}" }

pub fn typed_amount(amount: Pesos) -> Text {
  "{(amount.units.abs() / 100).with_commas()}.{(amount.units.abs() % 100).zero_pad(2)}"
}

pub fn pesos(amount: Pesos) -> Text { "{if amount < 0 { "−" } else { "" }}₱{typed_amount(amount)}" }

pub fn signed_pesos(amount: Pesos) -> Text { "{if amount > 0 { "+" } else { "" }}{pesos(amount)}" }

// The digits are cut off and not rounded, and an ellipsis says that more follow.
pub fn unrounded(amount: Unrounded) -> Text {
  (whole, rest) = (amount.ten_thousandths / 10_000, amount.ten_thousandths % 10_000)
  "₱{whole.with_commas()}.{rest.zero_pad(4)}{if amount.has_more_digits { "…" } else { "" }}"
}

// What a weight earns, or loses if it's negative.
pub fn worth(weight: Int, pay: money.BasicPay) -> Text {
  "{if weight < 0 { "−" } else { "" }}{unrounded(pay.hourly().unrounded(weight.abs()))}"
}

pub fn factor(millionths: Int) -> Text {
  var digits = (millionths % 10_000).zero_pad(4)
  while digits.ends_with("0") { digits.truncate(digits.size - 1) }
  "{millionths / 10_000}{if digits.is_empty() { "" } else { "." }}{digits}%"
}

pub fn day_name(day_type: DayType, is_rest_day: Bool) -> Text {
  if not is_rest_day { return day_type.label }
  if day_type == :ordinary { "Rest day" } else { "{day_type.label} on a rest day" }
}

// Such as "Rest day 130% × night 110%".
pub fn working(premiums: Premiums, rules: PayRules) -> Text {
  var text = "{day_name(premiums.day_type, premiums.is_rest_day)} {rules.day_percent(premiums)}%"
  if premiums.is_overtime { text += " × overtime {rules.overtime_percent(premiums)}%" }
  if premiums.is_night { text += " × night {rules.night_percent(premiums)}%" }
  text
}

pub fn difference(shortfall: Pesos) -> Text {
  "{pesos(shortfall.abs())} {if shortfall > 0 { "short" } else { "over" }}"
}

pub fn hours_difference(missing: Int) -> Text {
  "{duration(missing)} {if missing > 0 { "missing" } else { "too many" }}"
}

pub const rounding_rule = "Money is rounded once: each line's total, to the nearest centavo, with half a centavo going up. The hourly rate and the stretches aren't rounded."

// Such as "₱695.00 a day ÷ 8 hours = ₱86.8750 an hour".
pub fn basic_pay(pay: money.BasicPay) -> Text {
  stated = "{pesos(pay.amount)} {pay.basis.label}"
  hourly =
    "÷ {pay.hours_per_day} hours = {unrounded(pay.hourly().unrounded(money.basic_hour))} an hour"
  match pay.basis {
    :monthly => "{stated} × 12 ÷ {pay.days_per_year} days {hourly}"
    :daily => "{stated} {hourly}"
    :hourly => stated
  }
}

pub fn swap(entry: roster.Swap) -> Text { swap_in(entry, day) }

pub fn swap_with_years(entry: roster.Swap) -> Text {
  swap_in(entry, number => "{day(number)} {clock.date_of(number).year}")
}

fn swap_in(entry: roster.Swap, day_words: fn(Int) -> Text) -> Text {
  traded = match entry.trade {
    :days(other) => "{day_words(entry.day)} for {day_words(other)}"
    :hours(times) => "{day_words(entry.day)} to {hours(times)}"
  }

  if entry.colleague.is_empty() { traded } else { "{traded}, with {entry.colleague}" }
}
