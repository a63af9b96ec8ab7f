// Days and minutes on the clock in Manila. That clock never changes for summer, so every day has
// the same length, and both can be plain numbers that count from the start of 1970.
import time

pub const minutes_per_day = 1440

// The days that can be entered are in the years 2000 to 2099, which catches a mistyped year.
pub type Day = Int where 10_957 <= it <= 47_481

// The minutes since midnight.
pub type ClockTime = Int where 0 <= it < minutes_per_day

// The minutes that begin with `from` and stop just before `to`.
pub data Span { from: Int, to: Int } where from < to

pub fn Span.minutes(self) -> Int { @to - @from }

pub fn Span.has(self, minute: Int) -> Bool { @from <= minute < @to }

// Whether there's at least a minute between the two.
pub fn Span.is_apart_from(self, other: Span) -> Bool {
  claim result == (max(@from, other.from) > min(@to, other.to))

  @to < other.from or other.to < @from
}

// How long before its start or after its end a minute is.
pub spec fn Span.distance_to(self, minute: Int) -> Int { max(0, max(@from - minute, minute - @to)) }

// The parts before and from `minute`, or just the whole span if that's not inside it.
pub fn Span.cut_at(self, minute: Int) -> List<Span> {
  if not (@from < minute < @to) { return [self] }
  [Span { from: @from, to: minute }, Span { from: minute, to: @to }]
}

pub fn midnight(day: Int) -> Int { day * minutes_per_day }

pub fn day_of(minute: Int) -> Int {
  claim result * 1440 <= minute < (result + 1) * 1440

  minute.floor_div(minutes_per_day)
}

pub fn time_of(minute: Int) -> ClockTime { minute.floor_mod(minutes_per_day) }

// The first minute at which the clock shows `shown`, counting from `earliest`.
pub fn next_at(shown: ClockTime, earliest: Int) -> Int {
  claim earliest <= result < earliest + minutes_per_day and time_of(result) == shown

  earliest + time_of(shown - earliest)
}

// The minute at which the clock shows `shown` that's inside the span, or else nearest to it.
pub fn Span.nearest_at(self, shown: ClockTime) -> Int {
  claim time_of(result) == shown

  later = next_at(shown, @from + 1)
  earlier = later - minutes_per_day
  if @from - earlier < later - @to { earlier } else { later }
}

// Hours on the clock, such as 22:00 to 07:00, which may run past midnight.
pub data Hours { start: ClockTime, end: ClockTime } where start != end

pub fn Hours.on(self, day: Int) -> Span {
  // They begin on that day, and end on the next if the end is earlier on the clock.
  claim result.from == day * 1440 + @start
  claim result.to == (if @start < @end { day } else { day + 1 }) * 1440 + @end

  from = midnight(day) + @start
  Span { from, to: next_at(@end, from + 1) }
}

// These hours with whichever ends are given, unless they'd then end as they start.
pub fn Hours.with_ends(self, new_start: ClockTime?, new_end: ClockTime?) -> Hours {
  (start, end) = (new_start else @start, new_end else @end)
  if start != end { Hours { start, end } } else { self }
}

pub fn date_of(day: Int) -> time.Date { time.Date.from_day_number(day) }

pub fn day_from(date: time.Date) -> Day? { Day.of(date.day_number()) }
