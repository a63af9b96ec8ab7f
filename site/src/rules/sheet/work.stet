// The period's shifts, split into stretches.
part of sheet

pub fn Sheet.setting(self) -> Setting {
  claim result.rules == @rules and identical(result.roster, @roster)
  claim every date in @period.first - 1..=@period.last + 2 {
    holidays.day_type(result.holidays, date) == @type_of(date)
  }

  Setting { rules: @rules, roster: @roster, holidays: @holidays() }
}

// A shift is paid whole, in the period that has its day.
pub fn Sheet.stretches(self) -> List<Stretch> {
  claim @is_split_into(result)

  setting = @setting()
  var found = List<Stretch>()
  for day in @period.first..=@period.last {
    invariant every minute: Int {
      found.count(stretch => stretch.span.has(minute))
        == (if is_worked_before(day, minute, self) { 1 } else { 0 })
    }

    invariant every stretch in found { @has_stretch(stretch) }
    invariant every other, shift in @timesheet.shifts {
      overtime_in(found, other)
        == (if @period.first <= other < day { stretches.overtime_of(shift, @rules) } else { 0 })
    }

    if @timesheet.shifts.get(day) is some(shift) { found.append(stretches.split(shift, setting)) }
  }

  found
}

pub spec fn Sheet.is_split_into(self, work: [Stretch]) -> Bool {
  // Every minute that was worked in the period's shifts is in exactly one stretch.
  has_each_minute_once = every minute: Int {
    work.count(stretch => stretch.span.has(minute))
      == (if is_worked_before(@period.last + 1, minute, self) { 1 } else { 0 })
  }

  // Each shift has one overtime count, from its own clock-in.
  has_all_overtime = every day, shift in @timesheet.shifts {
    if @period.first <= day <= @period.last {
      overtime_in(work, day) == stretches.overtime_of(shift, @rules)
    }
  }

  has_each_minute_once and has_all_overtime and every stretch in work { @has_stretch(stretch) }
}

// It's from one of the period's shifts, and has just the premiums that each of its minutes earns.
spec fn Sheet.has_stretch(self, stretch: Stretch) -> Bool {
  @period.first <= stretch.shift_day <= @period.last
    and @timesheet.shifts.get(stretch.shift_day) is some(shift)
    and stretches.is_stretch_of(shift, stretch, @rules, @roster)
    and stretch.terms.premiums.day_type == @type_of(stretch.terms.date)
}

spec fn overtime_in(work: [Stretch], day: Int) -> Int {
  work.sum(stretch => if stretch.shift_day == day {
    stretches.overtime_minutes(stretch)
  } else {
    0
  })
}

spec fn is_worked_before(end: Int, minute: Int, sheet: Sheet) -> Bool {
  any day in sheet.period.first..end {
    sheet.timesheet.shifts.get(day) is some(shift)
      and shift.is_worked(minute, sheet.rules.longest_paid_break)
  }
}
