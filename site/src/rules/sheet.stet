// The whole form: everything that she enters for one pay period.
import json { Json }
import unicode
import ./clock { Day }
import ./holidays { Holiday, HolidayKind, count_on }
import ./lines { Line, Total }
import ./money { BasicPay }
import ./pay_rules { PayRules, basic_factor }
import ./payslip { Comparison, Entry }
import ./roster { Roster, Swap }
import ./salary
import ./shift { Shift, Timesheet }
import ./stretches { Setting, Stretch }
import ./time_off { Mark, Workday }

pub const longest_period = 31

pub data Period { first: Day, last: Day } where first <= last < first + longest_period

pub fn Period.has(self, day: Int) -> Bool { @first <= day <= @last }

pub fn Period.has_swap(self, swap: Swap) -> Bool { swap.days().any(day => @has(day)) }

pub fn Period.days(self) -> List<Day> {
  claim every day: Day { result.has(day) == @has(day) }

  List.filled_by(@last - @first + 1, i => @first + i)
}

// A shift can begin on the day before its own, and end on the second day after.
pub fn Period.reaches(self, day: Int) -> Bool { @first - 1 <= day <= @last + 2 }

pub data Sheet {
  period: Period,
  basic_pay: BasicPay,
  employee: Text = "",
  employer: Text = "",
  rules: PayRules = PayRules {},
  roster: Roster = Roster {},
  added_holidays: List<Holiday> = [],
  dropped_holidays: List<Holiday> = [],
  timesheet: Timesheet = Timesheet(),
  payslip: Map<Line, Entry> = Map(),
  is_example: Bool = false,
  marks: Map<Day, Mark> = Map(),
}

pub Sheet is Json

// The holidays that the period's shifts could reach: the usual ones, as she has corrected them.
pub fn Sheet.holidays(self) -> List<Holiday> {
  claim every date: Int {
    every kind: HolidayKind {
      count_on(result, date, kind) == (if @period.reaches(date) { @listed(date, kind) } else { 0 })
    }
  }

  var found = @added_holidays.filter(holiday => @period.reaches(holiday.day))
  for number in @period.first - 1..=@period.last + 2 {
    invariant every date: Int {
      every kind: HolidayKind {
        count_on(found, date, kind)
          == (if @period.reaches(date) { count_on(@added_holidays, date, kind) } else { 0 })
            + (if @period.first - 1 <= date < number { @usual_kept(date, kind) } else { 0 })
      }
    }

    day = Day.of(number) else continue
    found.extend(holidays.usual_on(day).filter(holiday => not @dropped_holidays.has(holiday)))
  }

  found.sort_by(holiday => holiday.day)
  found
}

// How many holidays of this kind a date has: those she added, and the usual ones that she kept.
spec fn Sheet.listed(self, date: Int, kind: HolidayKind) -> Int {
  count_on(@added_holidays, date, kind) + @usual_kept(date, kind)
}

spec fn Sheet.usual_kept(self, date: Int, kind: HolidayKind) -> Int {
  day = Day.of(date) else return 0
  holidays.usual_on(day).count(usual => usual.kind == kind and not @dropped_holidays.has(usual))
}

spec fn Sheet.type_of(self, date: Int) -> holidays.DayType {
  holidays.type_with(@listed(date, :regular), @listed(date, :special))
}

pub fn Sheet.add_holiday(edit self, holiday: Holiday) {
  if not @period.reaches(holiday.day) { fail HolidayRefusal.out_of_reach }

  // A regular holiday that was entered twice would be paid as a double one.
  name = unicode.name_key(holiday.name)
  if @holidays().any(other => other.day == holiday.day and unicode.name_key(other.name) == name) {
    fail HolidayRefusal.already_listed
  }

  @added_holidays.push(holiday)
}

pub type HolidayRefusal = out_of_reach | already_listed

pub fn Sheet.remove_holiday(edit self, holiday: Holiday) {
  if @added_holidays.has(holiday) {
    @added_holidays.retain(other => other != holiday)
  } else {
    @dropped_holidays.push(holiday)
  }
}

pub fn Sheet.setting(self) -> Setting {
  claim result.rules == @rules and identical(result.roster, @roster)
  claim every date in @period.first - 1..=@period.last + 2 {
    holidays.day_type(result.holidays, date) == @type_of(date)
  }

  Setting { rules: @rules, roster: @roster, holidays: @holidays() }
}

// A shift is paid whole, in the period that has its day.
pub fn Sheet.stretches(self) -> List<Stretch> {
  claim @is_split_into(result)

  setting = @setting()
  var found = List<Stretch>()
  for day in @period.first..=@period.last {
    invariant every minute: Int {
      found.count(stretch => stretch.span.has(minute))
        == (if is_worked_before(day, minute, self) { 1 } else { 0 })
    }

    invariant every stretch in found { @has_stretch(stretch) }
    invariant every other, shift in @timesheet.shifts {
      overtime_in(found, other)
        == (if @period.first <= other < day { stretches.overtime_of(shift, @rules) } else { 0 })
    }

    if @timesheet.shifts.get(day) is some(shift) { found.append(stretches.split(shift, setting)) }
  }

  found
}

pub spec fn Sheet.is_split_into(self, work: [Stretch]) -> Bool {
  // Every minute that was worked in the period's shifts is in exactly one stretch.
  has_each_minute_once = every minute: Int {
    work.count(stretch => stretch.span.has(minute))
      == (if is_worked_before(@period.last + 1, minute, self) { 1 } else { 0 })
  }

  // Each shift has one overtime count, from its own clock-in.
  has_all_overtime = every day, shift in @timesheet.shifts {
    if @period.first <= day <= @period.last {
      overtime_in(work, day) == stretches.overtime_of(shift, @rules)
    }
  }

  has_each_minute_once and has_all_overtime and every stretch in work { @has_stretch(stretch) }
}

// It's from one of the period's shifts, and has just the premiums that each of its minutes earns.
spec fn Sheet.has_stretch(self, stretch: Stretch) -> Bool {
  @period.first <= stretch.shift_day <= @period.last
    and @timesheet.shifts.get(stretch.shift_day) is some(shift)
    and stretches.is_stretch_of(shift, stretch, @rules, @roster)
    and stretch.terms.premiums.day_type == @type_of(stretch.terms.date)
}

spec fn overtime_in(work: [Stretch], day: Int) -> Int {
  work.sum(stretch => if stretch.shift_day == day {
    stretches.overtime_minutes(stretch)
  } else {
    0
  })
}

spec fn is_worked_before(end: Int, minute: Int, sheet: Sheet) -> Bool {
  any day in sheet.period.first..end {
    sheet.timesheet.shifts.get(day) is some(shift)
      and shift.is_worked(minute, sheet.rules.longest_paid_break)
  }
}

// The period's days that aren't rest days, each with what `work` has of its shift.
pub fn Sheet.workdays(self, work: [Stretch]) -> List<Workday> {
  claim @has_workdays(result, work)

  @period.days().filter(day => not @roster.is_rest_day(day)).map(day => @workday(day, work))
}

pub fn Sheet.workday(self, day: Day, work: [Stretch]) -> Workday {
  Workday {
    day,
    normal: time_off.normal_minutes(day, @roster, @rules),
    worked: stretches.minutes_in(work.filter(stretch => stretch.shift_day == day)),
    mark: @marks.get(day),
  }
}

// Each workday is there once, with its own normal hours, work and mark, and no other day is.
pub spec fn Sheet.has_workdays(self, listed: [Workday], work: [Stretch]) -> Bool {
  listed.map(it => it.day) == @period.days().filter(day => @roster.duty(day) != :rest)
    and every workday in listed {
      workday.normal == time_off.stated_normal(workday.day, @roster, @rules)
        and workday.mark == @marks.get(workday.day)
        and workday.worked
          == work.filter(it => it.shift_day == workday.day).sum(it => it.span.to - it.span.from)
    }
}

// A mark on a rest day is kept, but counts for nothing.
pub fn Sheet.is_marked(self, day: Day) -> Bool {
  claim result == (@marks.has(day) and @roster.duty(day) != :rest)

  @marks.has(day) and not @roster.is_rest_day(day)
}

// The days on which she was rostered to work, and has entered no times and no mark.
pub fn Sheet.unfilled_days(self) -> List<Day> {
  claim every day: Day {
    result.has(day)
      == (@period.has(day)
        and @roster.span(day) is not none
        and not @timesheet.shifts.has(day)
        and not @is_marked(day))
  }

  @period.days().filter(
    day => @roster.span(day) is not none and not @timesheet.shifts.has(day) and not @is_marked(day)
  )
}

// Enters each unfilled day as it was rostered, unless that would run into another shift.
pub fn Sheet.fill_from_roster(edit self) {
  // Times that she has entered are never replaced.
  claim every day, shift in old @timesheet.shifts { @timesheet.shifts.get(day) == shift }

  // The only shifts that it adds are the period's, as they were rostered.
  claim identical(self, Sheet { ..old self, timesheet: @timesheet })
  claim every day, shift in @timesheet.shifts {
    (old @timesheet.shifts).has(day) or (@period.has(day) and shift.span == @roster.span(day))
  }

  // A day that she marked is never filled.
  claim every day: Day {
    if @is_marked(day) {
      @timesheet.shifts.get(day) == (old @timesheet.shifts).get(day)
    }
  }

  for day in @period.days() {
    invariant every other, shift in old @timesheet.shifts { @timesheet.shifts.get(other) == shift }
    invariant every other, shift in @timesheet.shifts {
      (old @timesheet.shifts).has(other)
        or (@period.has(other) and shift.span == @roster.span(other) and not @is_marked(shift.day))
    }

    if @timesheet.shifts.has(day) or @is_marked(day) { continue }
    shift = @roster.as_rostered(day) else continue
    @timesheet.put(shift) catch _ { continue }
  }
}

// The figures that are compared. Only Basic pay has a deduction.
pub fn Sheet.entry(self, line: Line) -> Entry {
  entered = @payslip.get(line) else Entry {}
  Entry {
    minutes: if @compares_hours(line) { entered.minutes } else { none },
    amount: entered.amount,
    deduction: if line == :basic { entered.deduction } else { none },
  }
}

// A fixed salary isn't paid by the hour, and the hours beside a deduction may be from before it was
// taken off. Those hours are kept, but count for nothing.
pub fn Sheet.compares_hours(self, line: Line) -> Bool {
  is_deducted = line == :basic and (@payslip.get(line)?.deduction else 0) > 0
  not salary.is_on(line, self) and not is_deducted
}

// Compares each of the payslip's lines with what's due for `work`.
pub fn Sheet.compare(self, work: [Stretch]) -> List<Comparison> {
  claim @is_compared_in(result, work)

  // With no fixed salary and no marks, a line is due just what was worked.
  claim if not @basic_pay.is_fixed and @marks.is_empty() {
    every row in result {
      row.due.minutes == work.sum(stretch => row.line.exact_minutes_in(stretch, @rules))
        and row.due.weight == work.sum(stretch => row.line.exact_weight_in(stretch, @rules))
    }
  }

  rate = @basic_pay.hourly()
  Line.all.map(line => {
    due = if line == :basic {
      @basic_due(work, @workdays(work))
    } else {
      line.total(work, @rules, rate)
    }

    Comparison { line, due, paid: @entry(line) }
  })
}

// Basic pay has the paid time off too, or else is a fixed salary. It's rounded afresh from its
// exact weight.
fn Sheet.basic_due(self, work: [Stretch], workdays: [Workday]) -> Total {
  spec earned = work.sum(stretch => Line.basic.exact_weight_in(stretch, @rules))
  claim result.minutes
    == work.sum(stretch => Line.basic.exact_minutes_in(stretch, @rules))
      + workdays.sum(it => it.paid_off())
  claim result.weight == @stated_basic(earned, workdays)
  claim @basic_pay.rounds_to(result.weight, result.amount.units)

  // A salary never leaves her owing, and she loses none of it for paid time off, however long.
  claim if salary.weight(self) is some(fixed) {
    result.amount >= 0
      and if earned >= 0 and workdays.all(it => it.paid_off() == it.normal) {
        result.weight >= fixed
      }
  }

  rate = @basic_pay.hourly()
  worked = Line.basic.total(work, @rules, rate)
  paid_off = time_off.paid_minutes(workdays)
  by_the_hour = worked.weight + paid_off * basic_factor
  weight = salary.add_up(self, work, workdays)?.due else by_the_hour
  Total { minutes: worked.minutes + paid_off, weight, amount: rate.pay(weight) }
}

// Each line has one row, with what she entered for it and what this work puts on it, rounded once.
// Paid time off is on the basic line alone.
pub spec fn Sheet.is_compared_in(self, rows: [Comparison], work: [Stretch]) -> Bool {
  rows.map(row => row.line) == Line.all and every row in rows {
    (entered, is_basic) = (@payslip.get(row.line) else Entry {}, row.line == :basic)
    off = if is_basic { @workdays(work).sum(it => it.paid_off()) } else { 0 }
    earned = work.sum(stretch => row.line.exact_weight_in(stretch, @rules))
    skips_hours = is_basic and (salary.is_fixed(self) or (entered.deduction?.units else 0) > 0)
    row.paid.amount == entered.amount
      and row.paid.deduction == (if is_basic { entered.deduction } else { none })
      and row.paid.minutes == (if skips_hours { none } else { entered.minutes })
      and row.due.minutes == work.sum(stretch => row.line.exact_minutes_in(stretch, @rules)) + off
      and row.due.weight == (if is_basic { @stated_basic(earned, @workdays(work)) } else { earned })
      and @basic_pay.rounds_to(row.due.weight, row.due.amount.units)
  }
}

// `earned` is what her work puts on the basic line. By the hour, paid time off is added to that at
// 100%. A salary loses the unpaid time off, and already has the 100% of the normal hours that she
// worked, whichever line lists them.
pub spec fn Sheet.stated_basic(self, earned: Int, workdays: [Workday]) -> Int {
  fixed = salary.weight(self) else return earned + workdays.sum(it => it.paid_off()) * 1_000_000
  (unpaid, covered) = (workdays.sum(it => it.unpaid_off()), workdays.sum(it => it.normal_worked()))
  max(0, fixed - unpaid * 1_000_000 + earned - covered * 1_000_000)
}
