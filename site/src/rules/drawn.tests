// Draws whole sheets from a seed. The periods are short and crowded with holidays, so that shifts,
// swaps and premiums often meet.
import random { Rng }
import ./clock { Day, Hours, Span }
import ./helpers { aug, day_on, dec }
import ./holidays { Holiday }
import ./money { BasicPay, Basis, Pesos }
import ./pay_rules { DayRate, PayRules }
import ./roster { Roster, Swap, Week, Weekday }
import ./sheet { Period, Sheet }
import ./shift { Approval, Shift }
import ./time_off { Mark, MarkKind }

// Each period begins near Maundy Thursday 2020, Ninoy Aquino Day or Rizal Day.
const near: List<Day> = [day_on("2020-04-09"), aug(21), dec(30)]

// The clerk's tests check that this many have every mix of premiums.
pub const sheets_tried = 900

// So many of them come first, and have no marks. The last have a fixed salary, and a longer period.
pub const plain_sheets = 600
pub const first_salaried = 800

pub fn sheet(seed: Int) -> Sheet {
  var rng = random.new(seed)
  first = near[rng.below(3)] - 4 + rng.below(7)
  is_fixed = seed % sheets_tried >= first_salaried
  days = if is_fixed {
    (if seed % 10 == 0 { 28 } else { 13 }) + rng.below(4)
  } else {
    1 + rng.below(5)
  }

  period = Period { first, last: first + days - 1 }
  var drawn = Sheet {
    period,
    basic_pay: basic_pay(edit rng),
    rules: if rng.chance(0.2) { PayRules {} } else { rules(edit rng) },
    roster: Roster { week: week(edit rng), swaps: swaps(edit rng, period) },
  }

  // With few paid hours in a day, her absences can cost more than her salary.
  if is_fixed {
    drawn.basic_pay = BasicPay {
      ..drawn.basic_pay,
      basis: :monthly,
      hours_per_day: 1 + rng.below(12),
      is_fixed,
    }
  }

  // Holidays, changed duties and shifts also fall just outside the period.
  for day in period.first - 1..=period.last + 2 {
    if rng.chance(0.2) {
      drawn.added_holidays.push(Holiday {
        day,
        name: "Fiesta",
        kind: if rng.chance(0.5) { :regular } else { :special },
      })
    }

    if rng.chance(0.2) {
      drawn.dropped_holidays.extend(rng.sample(holidays.usual_on(day), 1))
    }

    if rng.chance(0.2) {
      drawn.roster.changes[day] = if rng.chance(0.5) { :rest } else { :work(hours(edit rng)) }
    }

    if rng.chance(0.8) {
      drawn.timesheet.put(shift_on(edit rng, day, drawn.rules)) catch _ { continue }
    }

    if seed % sheets_tried >= plain_sheets and rng.chance(0.6) { drawn.marks[day] = mark(edit rng) }
  }

  drawn
}

fn mark(edit rng: Rng) -> Mark {
  kind = MarkKind.all[rng.below(3)]
  Mark { kind, approved_by: if kind == :leave and rng.chance(0.5) { "Joy" } else { none } }
}

fn basic_pay(edit rng: Rng) -> BasicPay {
  BasicPay {
    amount: Pesos.units(1 + rng.below(5_000_000)),
    basis: Basis.all[rng.below(3)],
    days_per_year: 250 + rng.below(120),
    hours_per_day: 6 + rng.below(7),
  }
}

fn rules(edit rng: Rng) -> PayRules {
  PayRules {
    overtime_after: 60 + rng.below(540),
    ordinary_overtime: rng.below(60),
    premium_overtime: rng.below(60),
    night: hours(edit rng),
    night_extra: rng.below(30),
    longest_paid_break: rng.below(40),
    rest_day_rule: if rng.chance(0.5) { :whole_shift } else { :calendar_day },
    rest_day: 100 + rng.below(100),
    special: day_rate(edit rng),
    regular: day_rate(edit rng),
    double: day_rate(edit rng),
    lists_rest_days_in_full: rng.chance(0.5),
    lists_holidays_in_full: rng.chance(0.5),
  }
}

fn day_rate(edit rng: Rng) -> DayRate {
  DayRate { workday: 100 + rng.below(300), rest_day: 100 + rng.below(300) }
}

// Most begin in the evening, and some at or just after midnight.
fn hours(edit rng: Rng) -> Hours {
  start = (17 * 60 + 30 * rng.below(18)) % 1440
  Hours { start, end: (start + 30 * (2 + rng.below(20))) % 1440 }
}

fn week(edit rng: Rng) -> Week {
  Week { hours: hours(edit rng), rest_days: rng.sample(Weekday.all, rng.below(5)) }
}

// As on the page, no day is in two swaps.
fn swaps(edit rng: Rng, period: Period) -> List<Swap> {
  var days = List<Day>.filled_by(period.last - period.first + 7, i => period.first - 3 + i)
  rng.shuffle(edit days)
  var found = List<Swap>()
  for i in 0..rng.below(4) {
    found.push(Swap {
      day: days[2 * i],
      trade: if rng.chance(0.7) { :days(days[2 * i + 1]) } else { :hours(hours(edit rng)) },
      approved_by: if rng.chance(0.5) { "Joy" } else { none },
    })
  }

  found
}

fn shift_on(edit rng: Rng, day: Day, rules: PayRules) -> Shift {
  is_unusual = rng.chance(0.2)
  start = if is_unusual { rng.below(3 * 1440) - 1440 } else { 17 * 60 + rng.below(9 * 60) }
  from = day * 1440 + start
  span = Span { from, to: from + 1 + rng.below(if is_unusual { 1439 } else { 12 * 60 }) }

  // A break is often just as long as the longest paid one, or a minute longer.
  var breaks = List<Span>(), next = from + rng.below(300)
  loop {
    length = max(1, [0, 1, rng.below(60) - 20][rng.below(3)] + rules.longest_paid_break)
    if next + length > span.to { break }
    breaks.push(Span { from: next, to: next + length })
    next += length + 1 + rng.below(500)
  }

  approval: Approval? = match rng.below(3) {
    0 => none
    1 => Approval { reference: "Joy" }
    else => Approval { reference: "Joy", until: from + 1 + rng.below(span.minutes()) }
  }

  Shift { day, span, breaks, approval }
}
