// Which dates are holidays for her: the usual ones, with those that she has added or dropped.
part of sheet

// The holidays that the period's shifts could reach: the usual ones, as she has corrected them.
pub fn Sheet.holidays(self) -> List<Holiday> {
  claim every date: Int {
    every kind: HolidayKind {
      count_on(result, date, kind) == (if @period.reaches(date) { @listed(date, kind) } else { 0 })
    }
  }

  var found = @added_holidays.filter(holiday => @period.reaches(holiday.day))
  for number in @period.first - 1..=@period.last + 2 {
    invariant every date: Int {
      every kind: HolidayKind {
        count_on(found, date, kind)
          == (if @period.reaches(date) { count_on(@added_holidays, date, kind) } else { 0 })
            + (if @period.first - 1 <= date < number { @usual_kept(date, kind) } else { 0 })
      }
    }

    day = Day.of(number) else continue
    found.extend(holidays.usual_on(day).filter(holiday => not @dropped_holidays.has(holiday)))
  }

  found.sort_by(holiday => holiday.day)
  found
}

// How many holidays of this kind a date has: those she added, and the usual ones that she kept.
spec fn Sheet.listed(self, date: Int, kind: HolidayKind) -> Int {
  count_on(@added_holidays, date, kind) + @usual_kept(date, kind)
}

spec fn Sheet.usual_kept(self, date: Int, kind: HolidayKind) -> Int {
  day = Day.of(date) else return 0
  holidays.usual_on(day).count(usual => usual.kind == kind and not @dropped_holidays.has(usual))
}

spec fn Sheet.type_of(self, date: Int) -> holidays.DayType {
  holidays.type_with(@listed(date, :regular), @listed(date, :special))
}

pub type HolidayRefusal = out_of_reach | already_listed

pub fn Sheet.add_holiday(edit self, holiday: Holiday) {
  if not @period.reaches(holiday.day) { fail HolidayRefusal.out_of_reach }

  // A regular holiday that was entered twice would be paid as a double one.
  name = unicode.name_key(holiday.name)
  if @holidays().any(other => other.day == holiday.day and unicode.name_key(other.name) == name) {
    fail HolidayRefusal.already_listed
  }

  @added_holidays.push(holiday)
}

pub fn Sheet.remove_holiday(edit self, holiday: Holiday) {
  if @added_holidays.has(holiday) {
    @added_holidays.retain(other => other != holiday)
  } else {
    @dropped_holidays.push(holiday)
  }
}
