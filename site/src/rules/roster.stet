// When she was meant to work: a usual week, the days that differed from it, and swaps.
import ./clock { Day, Hours, Span }
import ./shift { Shift }

pub table Weekday | label: Str {
  monday          | "Mon"
  tuesday         | "Tue"
  wednesday       | "Wed"
  thursday        | "Thu"
  friday          | "Fri"
  saturday        | "Sat"
  sunday          | "Sun"
}

// The first day of 1970 was a Thursday.
pub fn weekday_of(day: Int) -> Weekday {
  // Day 20,682 is Monday 17 August 2026.
  claim Int(result) == (day - 20_682).floor_mod(7)

  Weekday.all[(day + 3).floor_mod(7)]
}

pub type Duty = rest | work(Hours)

// A swap exchanges the duties of two of her days, or gives her a colleague's hours for one day.
pub type Trade = days(other: Day) | hours(Hours)

pub data Swap { day: Day, trade: Trade, colleague: Text = "", approved_by: Text? = none }

pub fn Swap.is_approved(self) -> Bool { @approved_by is not none }

pub fn Swap.days(self) -> List<Int> {
  if @trade is :days(other) { [@day, other] } else { [@day] }
}

pub fn Swap.touches(self, day: Int) -> Bool {
  claim result == @days().has(day)

  @day == day or (@trade is :days(other) and other == day)
}

// No day is in two different swaps.
pub spec fn are_separate(swaps: [Swap]) -> Bool {
  every first in swaps {
    every second in swaps {
      first == second
        or (not second.touches(first.day)
          and (if first.trade is :days(other) { not second.touches(other) }))
    }
  }
}

pub data Week {
  hours: Hours = Hours { start: 22 * 60, end: 7 * 60 },
  meal: Hours? = Hours { start: 2 * 60, end: 3 * 60 },
  rest_days: List<Weekday> = [:saturday, :sunday],
}

pub data Roster { week: Week = Week {}, changes: Map<Int, Duty> = Map(), swaps: List<Swap> = [] }

pub fn Week.duty(self, day: Int) -> Duty {
  if @rest_days.has(weekday_of(day)) { :rest } else { :work(@hours) }
}

// The meal comes as long after the start as it usually does, and is left out of a shift that's too
// short for it.
fn Week.meal_in(self, span: Span) -> Span? {
  meal = try @meal
  from = span.from + clock.time_of(meal.start - @hours.start)
  pause = Span { from, to: from + meal.on(0).minutes() }
  if span.from < from and pause.to < span.to { pause } else { none }
}

// Whether there's a meal that even the usual shift would leave out.
pub fn Week.has_stray_meal(self) -> Bool { @meal is not none and @meal_in(@hours.on(0)) is none }

// The duty as it was published, before any swap.
pub fn Roster.published(self, day: Int) -> Duty {
  claim if @changes.get(day) is some(changed) {
    result == changed
  } else {
    result == (if @week.rest_days.has(weekday_of(day)) { :rest } else { :work(@week.hours) })
  }

  @changes.get(day) else @week.duty(day)
}

// A day that's put back to its usual duty follows the usual week again.
pub fn Roster.publish(edit self, day: Int, duty: Duty) {
  claim @published(day) == duty
  claim every other: Int {
    other == day or @changes.get(other) == (old @changes).get(other)
  }

  claim @week == old @week and @swaps == old @swaps

  if duty == @week.duty(day) { @changes.swap_remove(day) } else { @changes[day] = duty }
}

// The duty once two days have been exchanged. A swap of hours is left to `span`, so that it can't
// turn a rest day into a workday.
pub fn Roster.duty(self, day: Int) -> Duty {
  // A swap that nobody has approved moves nothing.
  claim if @swaps.all(swap => swap.approved_by is none or not swap.touches(day)) {
    result == @published(day)
  }

  // One that's approved exchanges its two days' duties, or leaves its one day's as it was.
  claim if are_separate(@swaps) {
    every swap in @swaps {
      if swap.approved_by is not none {
        match swap.trade {
          :days(other) => (if day == swap.day { result == @published(other) })
            and (if day == other { result == @published(swap.day) })
          :hours(_) => if day == swap.day { result == @published(day) }
        }
      }
    }
  }

  swap = @swaps.first_where(it => it.is_approved() and it.touches(day) and it.trade is :days(_))
    else return @published(day)
  @published(if day == swap.day and swap.trade is :days(other) { other } else { swap.day })
}

pub fn Roster.is_rest_day(self, day: Int) -> Bool { @duty(day) == :rest }

// A swap of hours never changes which days are her rest days.
pub proof fn swapped_hours_keep_rest_days(roster: Roster, day: Int) {
  spec of_days = roster.swaps.filter(swap => swap.trade is :days(_))
  claim roster.is_rest_day(day) == Roster { ..roster, swaps: of_days }.is_rest_day(day)
}

// The hours for which she's rostered. A rest day has some if it was given a colleague's.
pub fn Roster.span(self, day: Int) -> Span? {
  // An approved swap of hours gives its day the new ones.
  claim if are_separate(@swaps) {
    every swap in @swaps {
      if swap.approved_by is not none and swap.day == day and swap.trade is :hours(hours) {
        result == hours.on(day)
      }
    }
  }

  // Any other day has its duty's.
  claim if @swaps.all(it => it.approved_by is none or it.day != day or it.trade is :days(_)) {
    match @duty(day) {
      :work(hours) => result == hours.on(day)
      :rest => result is none
    }
  }

  given = @swaps.first_where(it => it.is_approved() and it.day == day and it.trade is :hours(_))
  if given?.trade is some(:hours(hours)) { return hours.on(day) }
  if @duty(day) is :work(hours) { hours.on(day) } else { none }
}

// The day's shift, had she kept to the roster.
pub fn Roster.as_rostered(self, day: Day) -> Shift? {
  span = try @span(day)
  Shift { day, span, breaks: if @week.meal_in(span) is some(meal) { [meal] } else { [] } }
}
