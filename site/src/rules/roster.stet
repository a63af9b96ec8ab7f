// When she was meant to work: a usual week, the days that differed from it, and swaps.
import ./clock { Day, Hours, Span }
import ./shift { Shift }

pub table Weekday | label: Str {
  monday          | "Mon"
  tuesday         | "Tue"
  wednesday       | "Wed"
  thursday        | "Thu"
  friday          | "Fri"
  saturday        | "Sat"
  sunday          | "Sun"
}

// The first day of 1970 was a Thursday.
pub fn weekday_of(day: Int) -> Weekday { Weekday.all[(day + 3).floor_mod(7)] }

pub type Duty = rest | work(Hours)

// A swap exchanges the duties of two of her days, or gives her a colleague's hours for one day.
pub type Trade = days(other: Day) | hours(Hours)

pub data Swap { day: Day, trade: Trade, colleague: Text = "", approved_by: Text? = none }

pub fn Swap.is_approved(self) -> Bool { @approved_by is not none }

pub fn Swap.days(self) -> List<Int> {
  if @trade is :days(other) { [@day, other] } else { [@day] }
}

pub fn Swap.touches(self, day: Int) -> Bool {
  @day == day or (@trade is :days(other) and other == day)
}

pub data Week {
  hours: Hours = Hours { start: 22 * 60, end: 7 * 60 },
  meal: Hours? = Hours { start: 2 * 60, end: 3 * 60 },
  rest_days: List<Weekday> = [:saturday, :sunday],
}

pub data Roster { week: Week = Week {}, changes: Map<Int, Duty> = Map(), swaps: List<Swap> = [] }

pub fn Week.duty(self, day: Int) -> Duty {
  if @rest_days.has(weekday_of(day)) { :rest } else { :work(@hours) }
}

// The duty as it was published, before any swap.
pub fn Roster.published(self, day: Int) -> Duty { @changes.get(day) else @week.duty(day) }

// A day that's put back to its usual duty follows the usual week again.
pub fn Roster.publish(edit self, day: Int, duty: Duty) {
  claim @published(day) == duty

  if duty == @week.duty(day) { @changes.swap_remove(day) } else { @changes[day] = duty }
}

pub fn Roster.duty(self, day: Int) -> Duty {
  // A swap that nobody has approved moves nothing.
  claim if @swaps.all(swap => not (swap.is_approved() and swap.touches(day))) {
    result == @published(day)
  }

  swap =
    @swaps.first_where(swap => swap.is_approved() and swap.touches(day)) else return @published(day)
  match swap.trade {
    :days(other) => @published(if day == other { swap.day } else { other })
    :hours(hours) => :work(hours)
  }
}

pub fn Roster.is_rest_day(self, day: Int) -> Bool { @duty(day) == :rest }

pub fn Roster.span(self, day: Int) -> Span? {
  if @duty(day) is :work(hours) { hours.on(day) } else { none }
}

// The day's shift, had she kept to the roster. The meal comes as long after the start as it usually
// does, and is left out of a shift that's too short for it.
pub fn Roster.as_rostered(self, day: Day) -> Shift? {
  span = try @span(day)
  meal = @week.meal else return Shift { day, span }
  from = span.from + clock.time_of(meal.start - @week.hours.start)
  pause = Span { from, to: from + meal.on(day).minutes() }
  Shift { day, span, breaks: if span.from < from and pause.to < span.to { [pause] } else { [] } }
}
