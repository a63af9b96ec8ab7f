// The times that were really worked.
import ./clock { Day, Span, midnight, minutes_per_day }

// Permission for a shift's overtime and for its hours outside the roster. It covers the whole shift
// unless it has a minute at which it ran out.
pub data Approval { reference: Text, until: Int? = none }

// `day` is the roster's day that the shift belongs to. A late start can put the clock-in on the day
// after that, and an early one on the day before.
pub data Shift { day: Day, span: Span, breaks: List<Span> = [], approval: Approval? = none }
  where midnight(day - 1) <= span.from < midnight(day + 2)
    and span.to <= span.from + minutes_per_day
    and breaks.all(pause => span.from <= pause.from and pause.to <= span.to)

// A break of up to `longest_paid_break` minutes counts as work.
pub fn Shift.is_worked(self, minute: Int, longest_paid_break: Int) -> Bool {
  claim result
    == (@span.from <= minute < @span.to and every pause in @breaks {
      if pause.from <= minute < pause.to { pause.to - pause.from <= longest_paid_break }
    })

  @span.has(minute)
    and not @breaks.any(pause => pause.has(minute) and pause.minutes() > longest_paid_break)
}

pub fn Shift.is_approved_at(self, minute: Int) -> Bool {
  claim if @span.has(minute) {
    result == (@approval is some(given) and (if given.until is some(end) { minute < end }))
  }

  approval = @approval else return false
  minute < (approval.until else @span.to)
}

// No minute is in two shifts. Nor can one shift begin as another ends, since a night that was
// entered in two halves would have its overtime counted from zero again.
pub type Timesheet { pub readonly shifts: Map<Int, Shift> = Map() }
  claim every day, shift in @shifts { shift.day == day }
  claim every day, shift in @shifts {
    every other_day, other in @shifts { day == other_day or shift.span.is_apart_from(other.span) }
  }

pub fn Timesheet.new() -> Timesheet { Timesheet {} }

pub data Clash { other: Shift }

// Records a shift, in place of any that its day had.
pub fn Timesheet.put(edit self, shift: Shift) {
  spec fits = every day, other in old @shifts {
    day == shift.day or shift.span.is_apart_from(other.span)
  }

  claim succeeds == fits
  claim if fails { identical(self, old self) } else { @shifts.get(shift.day) == shift }
  claim every day, other in old @shifts { day == shift.day or @shifts.get(day) == other }

  for day, other in @shifts {
    if day != shift.day and not shift.span.is_apart_from(other.span) { fail Clash { other } }
  }

  @shifts[shift.day] = shift
}

pub fn Timesheet.remove(edit self, day: Int) {
  claim every other: Int {
    @shifts.get(other) == (if other == day { none } else { (old @shifts).get(other) })
  }

  @shifts.swap_remove(day)
}

// A timesheet is saved as its shifts. They're put back one by one, so it doesn't load if two
// overlap or have the same day.
pub Timesheet is StandIn {
  fn stand_in(self) -> List<Shift> { @shifts.values() }

  fn from_stand_in(take shifts: List<Shift>) -> Timesheet? {
    var timesheet = Timesheet()
    for shift in shifts {
      if timesheet.shifts.has(shift.day) { return none }
      timesheet.put(shift) catch _ { return none }
    }

    timesheet
  }
}
