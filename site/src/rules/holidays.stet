// The holidays that change a day's rate.
import time
import ./clock { Day }

pub table HolidayKind | label: Str {
  regular             | "Regular holiday"
  special             | "Special non-working day"
}

pub data Holiday { day: Day, name: Text, kind: HolidayKind }

// A double holiday is a day that has two regular holidays.
pub table DayType | label: Str {
  ordinary        | "Ordinary day"
  special         | "Special day"
  regular         | "Regular holiday"
  double          | "Double holiday"
}

// A regular holiday outranks a special day that falls on the same date.
pub fn day_type(holidays: [Holiday], day: Int) -> DayType {
  claim (result == :ordinary) == holidays.all(holiday => holiday.day != day)
  claim result == type_with(count_on(holidays, day, :regular), count_on(holidays, day, :special))

  regular_count = holidays.count(holiday => holiday.day == day and holiday.kind == :regular)
  if regular_count >= 2 { return :double }
  if regular_count == 1 { return :regular }
  if holidays.any(holiday => holiday.day == day) { :special } else { :ordinary }
}

pub spec fn count_on(holidays: [Holiday], day: Int, kind: HolidayKind) -> Int {
  holidays.count(holiday => holiday.day == day and holiday.kind == kind)
}

// The type of a day that has so many regular holidays and special days.
pub spec fn type_with(regular: Int, special: Int) -> DayType {
  match regular {
    0 => if special == 0 { :ordinary } else { :special }
    1 => :regular
    else => :double
  }
}

pub fn names_on(holidays: [Holiday], day: Int) -> List<Text> {
  holidays.filter(holiday => holiday.day == day).map(holiday => holiday.name)
}

// The national holidays that come round by a fixed rule. The Eids, Chinese New Year, a city's own
// days and any holiday that's moved are proclaimed year by year, so those have to be entered.
pub fn usual_on(day: Day) -> List<Holiday> {
  claim every holiday in result { holiday.day == day }

  date = clock.date_of(day)
  is_last_monday_of_august = date.month == 8 and date.day >= 25 and date.weekday() == 1
  found = [
    on_date(date.month, date.day),
    in_holy_week(easter(date.year).day_number() - day),
    if is_last_monday_of_august { ("National Heroes Day", :regular) } else { none },
  ]

  found.filter_map(entry => entry.map(((name, kind)) => Holiday { day, name, kind }))
}

table on_date(month: Int, date: Int) -> (Text, HolidayKind)? {
  1  | 1  => ("New Year's Day", :regular)
  4  | 9  => ("Araw ng Kagitingan", :regular)
  5  | 1  => ("Labor Day", :regular)
  6  | 12 => ("Independence Day", :regular)
  8  | 21 => ("Ninoy Aquino Day", :special)
  11 | 1  => ("All Saints' Day", :special)
  11 | 30 => ("Bonifacio Day", :regular)
  12 | 8  => ("Immaculate Conception", :special)
  12 | 24 => ("Christmas Eve", :special)
  12 | 25 => ("Christmas Day", :regular)
  12 | 30 => ("Rizal Day", :regular)
  12 | 31 => ("Last Day of the Year", :special)
  _  | _  => none
}

table in_holy_week(days_until_easter: Int) -> (Text, HolidayKind)? {
  3    => ("Maundy Thursday", :regular)
  2    => ("Good Friday", :regular)
  1    => ("Black Saturday", :special)
  else => none
}

// This is Gauss's method, with the constants that hold from 1900 to 2099.
fn easter(year: Int) -> time.Date {
  moon = (19 * (year % 19) + 24) % 30
  to_sunday = (2 * (year % 4) + 4 * (year % 7) + 6 * moon + 5) % 7
  is_week_early = to_sunday == 6 and moon >= 28
  days = moon + to_sunday - (if is_week_early { 7 } else { 0 })
  time.Date.of(year, 3, 22)?.plus_days(days) else panic("every year has an Easter")
}
