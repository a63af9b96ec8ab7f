// The days on which she was meant to work, and filling them from the roster.
part of sheet

// The period's days that aren't rest days, each with what `work` has of its shift.
pub fn Sheet.workdays(self, work: [Stretch]) -> List<Workday> {
  claim @has_workdays(result, work)

  @period.days().filter(day => not @roster.is_rest_day(day)).map(day => @workday(day, work))
}

pub fn Sheet.workday(self, day: Day, work: [Stretch]) -> Workday {
  Workday {
    day,
    normal: time_off.normal_minutes(day, @roster, @rules),
    worked: stretches.minutes_in(work.filter(stretch => stretch.shift_day == day)),
    mark: @marks.get(day),
  }
}

// Each workday is there once, with its own normal hours, work and mark, and no other day is.
pub spec fn Sheet.has_workdays(self, listed: [Workday], work: [Stretch]) -> Bool {
  listed.map(it => it.day) == @period.days().filter(day => @roster.duty(day) != :rest)
    and every workday in listed {
      workday.normal == time_off.stated_normal(workday.day, @roster, @rules)
        and workday.mark == @marks.get(workday.day)
        and workday.worked
          == work.filter(it => it.shift_day == workday.day).sum(it => it.span.to - it.span.from)
    }
}

// A mark on a rest day is kept, but counts for nothing.
pub fn Sheet.is_marked(self, day: Day) -> Bool {
  claim result == (@marks.has(day) and @roster.duty(day) != :rest)

  @marks.has(day) and not @roster.is_rest_day(day)
}

// The days on which she was rostered to work, and has entered no times and no mark.
pub fn Sheet.unfilled_days(self) -> List<Day> {
  claim every day: Day {
    result.has(day)
      == (@period.has(day)
        and @roster.span(day) is not none
        and not @timesheet.shifts.has(day)
        and not @is_marked(day))
  }

  @period.days().filter(
    day => @roster.span(day) is not none and not @timesheet.shifts.has(day) and not @is_marked(day)
  )
}

// Enters each unfilled day as it was rostered, unless that would run into another shift.
pub fn Sheet.fill_from_roster(edit self) {
  // Times that she has entered are never replaced.
  claim every day, shift in old @timesheet.shifts { @timesheet.shifts.get(day) == shift }

  // The only shifts that it adds are the period's, as they were rostered.
  claim identical(self, Sheet { ..old self, timesheet: @timesheet })
  claim every day, shift in @timesheet.shifts {
    (old @timesheet.shifts).has(day) or (@period.has(day) and shift.span == @roster.span(day))
  }

  // A day that she marked is never filled.
  claim every day: Day {
    if @is_marked(day) {
      @timesheet.shifts.get(day) == (old @timesheet.shifts).get(day)
    }
  }

  for day in @period.days() {
    invariant every other, shift in old @timesheet.shifts { @timesheet.shifts.get(other) == shift }
    invariant every other, shift in @timesheet.shifts {
      (old @timesheet.shifts).has(other)
        or (@period.has(other) and shift.span == @roster.span(other) and not @is_marked(shift.day))
    }

    if @timesheet.shifts.has(day) or @is_marked(day) { continue }
    shift = @roster.as_rostered(day) else continue
    @timesheet.put(shift) catch _ { continue }
  }
}
