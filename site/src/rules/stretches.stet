// Divides a shift into stretches, in each of which every minute is paid alike.
import ./clock { Day, Span, day_of }
import ./holidays { Holiday, day_type }
import ./pay_rules { PayRules, Premiums }
import ./roster { Roster }
import ./shift { Shift }

// All that decides how a shift is paid, apart from its own times.
pub data Setting { rules: PayRules, roster: Roster, holidays: List<Holiday> }

// What the minutes of one stretch have in common. `date` is their day on the calendar.
pub data Terms { date: Int, premiums: Premiums, is_rostered: Bool, lacks_approval: Bool }

pub data Stretch { shift_day: Day, span: Span, terms: Terms }

pub fn minutes_in(work: [Stretch]) -> Int { work.sum(stretch => stretch.span.minutes()) }

pub fn split(shift: Shift, setting: Setting) -> List<Stretch> {
  spec paid_break = setting.rules.longest_paid_break

  // Every worked minute is in exactly one stretch, and no other minute is in any.
  claim every minute: Int {
    result.count(stretch => stretch.span.has(minute))
      == (if shift.is_worked(minute, paid_break) { 1 } else { 0 })
  }

  // A stretch has just the premiums that each of its minutes earns.
  claim every stretch in result { is_labeled_right(stretch, shift, setting) }

  // Wherever midnight falls, all that's worked beyond the normal day is overtime.
  claim result.sum(overtime_minutes) == overtime_of(shift, setting.rules)

  var stretches = List<Stretch>(), worked = 0
  for minute in shift.span.from..shift.span.to {
    invariant worked == worked_before(minute, shift, paid_break)
    invariant every other: Int {
      stretches.count(stretch => stretch.span.has(other))
        == (if other < minute and shift.is_worked(other, paid_break) { 1 } else { 0 })
    }

    invariant every stretch in stretches { is_labeled_right(stretch, shift, setting) }
    invariant stretches.sum(overtime_minutes) == max(0, worked - setting.rules.overtime_after)

    if not shift.is_worked(minute, setting.rules.longest_paid_break) { continue }
    add_minute(edit stretches, shift.day, minute, terms_at(minute, worked, shift, setting))
    worked += 1
  }

  stretches
}

// Lengthens the last stretch if the minute carries on from it, and otherwise begins another.
fn add_minute(edit stretches: List<Stretch>, shift_day: Day, minute: Int, terms: Terms) {
  if stretches.last() is some(last) and last.span.to == minute and last.terms == terms {
    stretches[stretches.size - 1].span.to = minute + 1
  } else {
    stretches.push(Stretch { shift_day, span: Span { from: minute, to: minute + 1 }, terms })
  }
}

// `worked` is the number of the shift's minutes that were worked before this one.
fn terms_at(minute: Int, worked: Int, shift: Shift, setting: Setting) -> Terms {
  date = day_of(minute)
  premiums = Premiums {
    day_type: day_type(setting.holidays, date),
    is_rest_day: setting.roster.is_rest_day(setting.rules.rest_day_date(shift.day, date)),
    is_overtime: worked >= setting.rules.overtime_after,
    is_night: setting.rules.is_night(minute),
  }

  is_rostered = setting.roster.span(shift.day) is some(span) and span.has(minute)
  needs_approval = premiums.is_overtime or not is_rostered
  Terms {
    date,
    premiums,
    is_rostered,
    lacks_approval: needs_approval and not shift.is_approved_at(minute),
  }
}

// The rest of this file says what the claims mean. It's never run.

pub spec fn Stretch.is_part_of(self, whole: Stretch) -> Bool {
  @shift_day == whole.shift_day
    and @terms == whole.terms
    and whole.span.from <= @span.from
    and @span.to <= whole.span.to
}

pub spec fn Stretch.is_same_or_clear_of(self, other: Stretch) -> Bool {
  self == other or @span.to <= other.span.from or other.span.to <= @span.from
}

pub spec fn worked_before(minute: Int, shift: Shift, paid_break: Int) -> Int {
  range_list(shift.span.from, minute).count(earlier => shift.is_worked(earlier, paid_break))
}

// All that's worked beyond the normal day.
pub spec fn overtime_of(shift: Shift, rules: PayRules) -> Int {
  max(0, worked_before(shift.span.to, shift, rules.longest_paid_break) - rules.overtime_after)
}

pub spec fn overtime_minutes(stretch: Stretch) -> Int {
  if stretch.terms.premiums.is_overtime { stretch.span.to - stretch.span.from } else { 0 }
}

spec fn is_labeled_right(stretch: Stretch, shift: Shift, setting: Setting) -> Bool {
  stretch.terms.premiums.day_type == day_type(setting.holidays, stretch.terms.date)
    and is_stretch_of(shift, stretch, setting.rules, setting.roster)
}

// Each of its minutes was worked in this shift, and has its terms. The date's type is left aside.
pub spec fn is_stretch_of(shift: Shift, stretch: Stretch, rules: PayRules, roster: Roster) -> Bool {
  stretch.shift_day == shift.day and every minute in stretch.span.from..stretch.span.to {
    shift.is_worked(minute, rules.longest_paid_break)
      and are_terms_of(minute, stretch.terms, shift, rules, roster)
  }
}

spec fn are_terms_of(
  minute: Int,
  terms: Terms,
  shift: Shift,
  rules: PayRules,
  roster: Roster,
) -> Bool {
  premiums = terms.premiums
  rest_day = if rules.rest_day_rule == :whole_shift { shift.day } else { terms.date }
  terms.date * 1440 <= minute < (terms.date + 1) * 1440
    and premiums.is_rest_day == (roster.duty(rest_day) == :rest)
    and premiums.is_night == rules.is_night(minute)
    and premiums.is_overtime
      == (worked_before(minute, shift, rules.longest_paid_break) >= rules.overtime_after)
    and terms.is_rostered == (roster.span(shift.day) is some(span) and span.has(minute))
    and terms.lacks_approval
      == ((premiums.is_overtime or not terms.is_rostered) and not shift.is_approved_at(minute))
}
