import ./helpers { aug, day_on }

test "Easter is found, including in the years that break the pattern" {
  expect [2026, 2027, 2038, 2049, 2076].map(year => "{easter(year)}")
    == ["2026-04-05", "2027-03-28", "2038-04-25", "2049-04-18", "2076-04-19"]
}

test "the holidays that move are on the right days" {
  expect usual_on(day_on("2027-03-26")).map(holiday => holiday.name) == ["Good Friday"]
  expect usual_on(day_on("2026-08-31")).map(holiday => holiday.name) == ["National Heroes Day"]
  expect usual_on(day_on("2026-08-24")).is_empty()
}

test "Maundy Thursday on Araw ng Kagitingan is a double holiday" {
  both = usual_on(day_on("2020-04-09"))
  expect day_type(both, both[0].day) == :double
}

test "a regular holiday outranks a special day, and two special days are still one" {
  special = Holiday { day: aug(21), name: "Fiesta", kind: :special }
  regular = Holiday { ..special, kind: :regular }
  expect day_type([special, regular], aug(21)) == :regular
  expect day_type([special, special], aug(21)) == :special
  expect day_type([special, regular], aug(22)) == :ordinary
}

fn whole_year(year: Int) -> List<Holiday> {
  first = (time.Date.of(year, 1, 1) else panic("a date")).day_number()
  List
    .filled_by(366, i => first + i)
    .filter(day => clock.date_of(day).year == year)
    .flat_map(day => usual_on(Day.of(day) else panic("in range")))
}

test "a year has just these holidays" {
  expect whole_year(2026).map(it => "{clock.date_of(it.day)} {it.kind.name} {it.name}") == [
    "2026-01-01 regular New Year's Day",
    "2026-04-02 regular Maundy Thursday",
    "2026-04-03 regular Good Friday",
    "2026-04-04 special Black Saturday",
    "2026-04-09 regular Araw ng Kagitingan",
    "2026-05-01 regular Labor Day",
    "2026-06-12 regular Independence Day",
    "2026-08-21 special Ninoy Aquino Day",
    "2026-08-31 regular National Heroes Day",
    "2026-11-01 special All Saints' Day",
    "2026-11-30 regular Bonifacio Day",
    "2026-12-08 special Immaculate Conception",
    "2026-12-24 special Christmas Eve",
    "2026-12-25 regular Christmas Day",
    "2026-12-30 regular Rizal Day",
    "2026-12-31 special Last Day of the Year",
  ]
}

// Meeus's method, which has no exceptions to get wrong, gives the month and the day.
fn easter_by_meeus(year: Int) -> (Int, Int) {
  (cycle, century, rest) = (year % 19, year / 100, year % 100)
  moon = (19 * cycle + century - century / 4 - (century - (century + 8) / 25 + 1) / 3 + 15) % 30
  to_sunday = (32 + 2 * (century % 4) + 2 * (rest / 4) - moon - rest % 4) % 7
  days = moon + to_sunday - 7 * ((cycle + 11 * moon + 22 * to_sunday) / 451) + 114
  (days / 31, days % 31 + 1)
}

test "every year that can be entered has its Easter, and each holiday once" {
  set_time_limit(120s)
  for year in 2000..=2099 {
    expect (easter(year).month, easter(year).day) == easter_by_meeus(year)
    names = whole_year(year).map(it => it.name)
    expect names.size == 16 and Set.of(names).size == 16
  }
}
