// A payroll clerk who goes through a whole sheet minute by minute. The clerk reads the sheet's
// fields and calls none of the rules' functions, so that one slip can't be in both.
import ./clock { Day, Hours }
import ./drawn { sheets_tried }
import ./helpers { aug, day_on, dec }
import ./holidays { DayType, HolidayKind }
import ./lines { Line }
import ./money { BasicPay }
import ./pay_rules { PayRules, Premiums }
import ./report { Report }
import ./roster { Swap }
import ./sheet { Sheet }
import ./stretches
import ./time_off { Mark }

pub data Minute { at: Int, shift_day: Int, premiums: Premiums, lacks_approval: Bool }

// The usual holidays that a drawn sheet can reach.
const calendar: List<(Int, Text, HolidayKind)> = [
  (day_on("2020-04-09"), "Araw ng Kagitingan", :regular),
  (day_on("2020-04-09"), "Maundy Thursday", :regular),
  (day_on("2020-04-10"), "Good Friday", :regular),
  (day_on("2020-04-11"), "Black Saturday", :special),
  (day_on("2020-05-01"), "Labor Day", :regular),
  (aug(21), "Ninoy Aquino Day", :special),
  (aug(31), "National Heroes Day", :regular),
  (dec(25), "Christmas Day", :regular),
  (dec(30), "Rizal Day", :regular),
  (dec(31), "Last Day of the Year", :special),
  (day_on("2027-01-01"), "New Year's Day", :regular),
]

fn type_of(date: Int, sheet: Sheet) -> DayType {
  var kinds = sheet.added_holidays.filter(it => it.day == date).map(it => it.kind)
  for (day, name, kind) in calendar {
    is_dropped = sheet.dropped_holidays.any(it => it.day == day and it.name == name)
    if day == date and not is_dropped { kinds.push(kind) }
  }

  match kinds.count(kind => kind == :regular) {
    0 => if kinds.is_empty() { :ordinary } else { :special }
    1 => :regular
    else => :double
  }
}

const a_monday = aug(17)

// The hours of each day near the period, or none for a rest day, with the approved swaps of two
// days made.
fn duties(sheet: Sheet) -> Map<Int, Hours?> {
  var found = Map<Int, Hours?>()
  for day in sheet.period.first - 3..=sheet.period.last + 3 {
    weekday = (day - a_monday).floor_mod(7)
    found[day] = match sheet.roster.changes.get(day) {
      some(:rest) => none
      some(:work(hours)) => hours
      none => if sheet.roster.week.rest_days.any(it => Int(it) == weekday) {
        none
      } else {
        sheet.roster.week.hours
      }
    }
  }

  for swap in sheet.roster.swaps {
    if swap.approved_by is not none and swap.trade is :days(other) {
      (found[swap.day], found[other]) = (found[other], found[swap.day])
    }
  }

  found
}

// A colleague's hours count as rostered, even on a rest day.
pub fn rostered_hours(sheet: Sheet) -> Map<Int, Hours?> {
  var found = duties(sheet)
  for swap in sheet.roster.swaps {
    if swap.approved_by is not none and swap.trade is :hours(hours) { found[swap.day] = hours }
  }

  found
}

pub fn length_of(hours: Hours) -> Int { (hours.end - hours.start).floor_mod(1440) }

pub fn minutes(sheet: Sheet) -> List<Minute> {
  (rules, duty, rostered) = (sheet.rules, duties(sheet), rostered_hours(sheet))
  var found = List<Minute>()
  for shift_day in sheet.period.first..=sheet.period.last {
    shift = sheet.timesheet.shifts.get(shift_day) else continue
    unpaid = shift.breaks.filter(it => it.to - it.from > rules.longest_paid_break)
    var count = 0
    for at in shift.span.from..shift.span.to {
      if unpaid.any(it => it.from <= at < it.to) { continue }
      count += 1

      date = at / 1440
      rest_day = if rules.rest_day_rule == :calendar_day { date } else { shift_day }
      premiums = Premiums {
        day_type: type_of(date, sheet),
        is_rest_day: duty[rest_day] is none,
        is_overtime: count > rules.overtime_after,
        is_night: (at - rules.night.start) % 1440 < length_of(rules.night),
      }

      is_rostered = rostered[shift_day] is some(hours)
        and 0 <= at - shift_day * 1440 - hours.start < length_of(hours)
      is_approved =
        shift.approval is some(given) and (given.until is none or at < (given.until else 0))
      lacks_approval = not is_approved and (premiums.is_overtime or not is_rostered)
      found.push(Minute { at, shift_day, premiums, lacks_approval })
    }
  }

  found
}

// A workday's minutes. `covered` are those of its normal hours that were worked, and `off` counts
// the rest.
pub data Attendance { day: Day, covered: List<Minute>, off: Int, mark: Mark? }

pub fn attendance(sheet: Sheet) -> List<Attendance> {
  (duty, rostered, worked) = (duties(sheet), rostered_hours(sheet), minutes(sheet))
  var found = List<Attendance>()
  for day in sheet.period.first..=sheet.period.last {
    if duty[day] is none { continue }
    var normal = length_of(rostered[day] else panic("a workday has hours"))
    if sheet.roster.week.meal is some(meal) {
      into_shift = (meal.start - sheet.roster.week.hours.start).floor_mod(1440)
      is_inside = 0 < into_shift < normal - length_of(meal)
      if is_inside and length_of(meal) > sheet.rules.longest_paid_break {
        normal -= length_of(meal)
      }
    }

    var own = worked.filter(it => it.shift_day == day), covered = List<Minute>(), off = 0
    for i in 0..min(normal, sheet.rules.overtime_after) {
      if own.get(i) is some(minute) { covered.push(minute) } else { off += 1 }
    }

    found.push(Attendance { day, covered, off, mark: sheet.marks.get(day) })
  }

  found
}

pub fn Attendance.paid_off(self) -> Int {
  if @mark is some(mark) and mark.kind != :unpaid { @off } else { 0 }
}

pub fn Attendance.postings(self) -> List<(Line, Int)> {
  List.filled(@paid_off(), (Line.basic, 1_000_000))
}

// What a minute puts on each line that it belongs on, in millionths of the basic rate.
pub fn postings(premiums: Premiums, rules: PayRules) -> List<(Line, Int)> {
  (line, percent) = match (premiums.day_type, premiums.is_rest_day) {
    (:ordinary, false) => (Line.basic, 100)
    (:ordinary, true) => (Line.rest_day, Int(rules.rest_day))
    (:special, false) => (Line.special, Int(rules.special.workday))
    (:special, true) => (Line.special, Int(rules.special.rest_day))
    (:regular, false) => (Line.regular, Int(rules.regular.workday))
    (:regular, true) => (Line.regular, Int(rules.regular.rest_day))
    (:double, false) => (Line.regular, Int(rules.double.workday))
    (:double, true) => (Line.regular, Int(rules.double.rest_day))
  }

  in_full = if line == :rest_day {
    rules.lists_rest_days_in_full
  } else {
    rules.lists_holidays_in_full
  }

  var rate = percent * 10_000, found = List<(Line, Int)>()
  if premiums.is_overtime {
    rate += rate * (if line == :basic { rules.ordinary_overtime } else { rules.premium_overtime })
      / 100
    found.push((:overtime, rate))
  } else if line == :basic or in_full {
    found.push((line, rate))
  } else {
    found.append([(:basic, 1_000_000), (line, rate - 1_000_000)])
  }

  if premiums.is_night { found.push((:night, rate * rules.night_extra / 100)) }
  found
}

// Each line's minutes and centavos, in the payslip's order.
pub fn due(sheet: Sheet) -> List<(Int, Int)> { totals(all_postings(sheet), sheet) }

fn all_postings(sheet: Sheet) -> List<(Line, Int)> {
  minutes(sheet).flat_map(minute => postings(minute.premiums, sheet.rules))
    + attendance(sheet).flat_map(it => it.postings())
}

// A fixed salary's minutes of unpaid time off, those that it covers and another line lists in full,
// and those on the basic line that it doesn't cover.
pub fn salary_minutes(sheet: Sheet) -> (Int, Int, Int) {
  days = attendance(sheet)
  covered = Set.of(days.flat_map(it => it.covered.map(minute => minute.at)))
  var elsewhere = 0, on_top = 0
  for minute in minutes(sheet) {
    is_basic = postings(minute.premiums, sheet.rules).any(it => it.0 == :basic)
    if covered.has(minute.at) and not is_basic { elsewhere += 1 }
    if is_basic and not covered.has(minute.at) { on_top += 1 }
  }

  (days.sum(it => it.off - it.paid_off()), elsewhere, on_top)
}

// A fixed salary, and its basic line if that could go below zero, in parts of a centavo. A centavo
// has a million for each minute in `basic_rate`.
pub fn salary_parts(sheet: Sheet) -> (i128, i128) {
  (centavos, paid_minutes) = basic_rate(sheet.basic_pay)
  monthly = i128(sheet.basic_pay.amount.units) * paid_minutes * 1_000_000
  salary = if sheet.period.last - sheet.period.first < 20 { monthly / 2 } else { monthly }
  (unpaid, elsewhere, on_top) = salary_minutes(sheet)
  (salary, salary + i128(on_top - unpaid - elsewhere) * centavos * 1_000_000)
}

pub fn nearest_centavo(parts: i128, pay: BasicPay) -> Int {
  tenths = (parts * 10).floor_div(basic_rate(pay).1 * 1_000_000)
  Int((tenths + 5).floor_div(10))
}

// Each day that has a figure, with its centavos. A fixed salary has already paid the normal hours.
pub fn day_pay(sheet: Sheet) -> List<(Int, Int)> {
  var factors = Map<Int, Int>()
  for it in attendance(sheet) {
    normal = if sheet.basic_pay.is_fixed { it.covered.size + it.off } else { 0 }
    factors[it.day] = (it.paid_off() - normal) * 1_000_000
  }

  for minute in minutes(sheet) {
    factors.get_or_insert(minute.shift_day, 0) += postings(minute.premiums, sheet.rules)
      .sum(it => it.1)
  }

  pay = sheet.basic_pay
  factors.map((day, sum) => (day, nearest_centavo(i128(sum) * basic_rate(pay).0, pay))).sorted()
}

// So many centavos for so many minutes.
pub fn basic_rate(pay: BasicPay) -> (Int, Int) {
  match pay.basis {
    :monthly => (12 * pay.amount.units, 60 * pay.hours_per_day * pay.days_per_year)
    :daily => (pay.amount.units, 60 * pay.hours_per_day)
    :hourly => (pay.amount.units, 60)
  }
}

// A fixed salary is more or less than what's due by however much these postings are.
pub fn totals(posted: [(Line, Int)], sheet: Sheet) -> List<(Int, Int)> {
  (centavos, _) = basic_rate(sheet.basic_pay)
  Line.all.map(line => {
    own = posted.filter(it => it.0 == line)
    var parts = i128(own.sum(it => it.1)) * centavos
    if line == :basic and sheet.basic_pay.is_fixed {
      parts += max(0, salary_parts(sheet).1)
        - i128(all_postings(sheet).filter(it => it.0 == line).sum(it => it.1)) * centavos
    }

    (own.size, nearest_centavo(parts, sheet.basic_pay))
  })
}

fn minutes_of(work: [stretches.Stretch]) -> List<Minute> {
  work.flat_map(stretch => List.filled_by(stretch.span.to - stretch.span.from, i => Minute {
    at: stretch.span.from + i,
    shift_day: stretch.shift_day,
    premiums: stretch.terms.premiums,
    lacks_approval: stretch.terms.lacks_approval,
  }))
}

fn expect_agreement(sheet: Sheet) {
  (report, worked) = (Report(sheet), minutes(sheet))
  expect minutes_of(report.work) == worked
  expect report.rows.map(row => (row.due.minutes, row.due.amount.units)) == due(sheet)
  expect report.workdays.map(it => (it.day, it.normal_worked(), it.paid_off(), it.unpaid_off()))
    == attendance(sheet).map(it => (it.day, it.covered.size, it.paid_off(), it.off - it.paid_off()))

  lacking = worked.filter(minute => minute.lacks_approval)
  expect report.unapproved.map(it => Int(it.day)) == Set.of(lacking.map(it => it.shift_day)).keys()
  expect report.unapproved.flat_map(it => minutes_of(it.stretches)) == lacking
}

test "the report agrees with the clerk on every minute, every line and every missing approval" {
  set_time_limit(120s)
  expect_agreement(drawn.sheet(each(0..sheets_tried)))
}

test "the report agrees with the clerk under extreme rules too" (seed: u32, rules: PayRules) {
  set_time_limit(120s)
  expect_agreement(Sheet { ..drawn.sheet(seed), rules })
}

test "the drawn sheets have every mix of premiums, and swaps that move the pay" {
  set_time_limit(120s)
  var mixes = Set<(Premiums, Bool)>(), moved = 0
  for seed in 0..sheets_tried {
    sheet = drawn.sheet(seed)
    for minute in minutes(sheet) { mixes.add((minute.premiums, minute.lacks_approval)) }

    var unswapped = copy sheet
    unswapped.roster.swaps.clear()
    if due(unswapped) != due(sheet) { moved += 1 }
  }

  expect mixes.size == 4 * 2 * 2 * 2 * 2
  expect moved >= 10
}

pub fn total_due(sheet: Sheet) -> Int { due(sheet).sum(line => line.1) }

test "a waiting swap that would change the pay is always listed, with just that change" {
  set_time_limit(120s)
  sheet = drawn.sheet(each(0..sheets_tried))
  listed = Report(sheet).waiting_swaps
  for i, swap in sheet.roster.swaps {
    var supposed = copy sheet
    supposed.roster.swaps[i].approved_by = "Joy"
    expect listed.filter(it => it.swap == swap).sum(it => it.effect.units)
      == total_due(supposed) - total_due(sheet)
  }
}

test "giving any day a colleague's hours never changes what's due for work" {
  set_time_limit(120s)
  seed = each(0..sheets_tried)
  sheet = drawn.sheet(seed)
  day = sheet.period.first + seed % (sheet.period.last - sheet.period.first + 2)
  if sheet.roster.swaps.any(swap => swap.touches(day)) { return }

  var swapped = copy sheet
  swapped.roster.swaps.push(Swap { day, trade: :hours(sheet.rules.night), approved_by: "Joy" })

  // The new hours are the day's normal ones, which is all that can change Basic pay.
  (before, after) = (Report(sheet), Report(swapped))
  from =
    Int(after.workdays != before.workdays and (sheet.marks.has(day) or sheet.basic_pay.is_fixed))
  expect after.rows[from..] == before.rows[from..]
}

test "the drawn salaries have time off of each kind, work on top, and some that come to nothing" {
  set_time_limit(120s)
  salaried =
    List.filled_by(sheets_tried - drawn.first_salaried, i => drawn.sheet(drawn.first_salaried + i))
  counted = salaried.map(salary_minutes)
  expect counted.count(it => min(it.0, min(it.1, it.2)) > 0) >= 10
  expect salaried.count(sheet => attendance(sheet).any(it => it.paid_off() > 0)) >= 10
  expect 3 <= salaried.count(sheet => due(sheet)[0].1 == 0) <= 30
}
