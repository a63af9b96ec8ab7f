// The slips that payroll often makes with night shifts, and what it would pay if it made them.
import ./lines { Line }
import ./pay_rules { PayRules, Premiums, basic_factor }
import ./roster { Roster }
import ./stretches { Setting, Stretch }
import ./time_off { Workday }

part proofs/slips

pub table SlipKind     | cause: Str {
  start_day_rate       | "hours after midnight were paid at the rate of the day the shift began"
  overtime_restarted   | "the overtime count started again at midnight"
  unapproved_left_out  | "hours with no approval on record were left out"
  swaps_ignored        | "rest days were taken from the roster as it was before an approved swap"
  night_on_basic       | "the night differential was worked out on the basic rate alone"
  night_skips_overtime | "overtime got no night differential"
  holiday_missed       | "a holiday was paid as an ordinary day"
  rest_day_missed      | "a rest day was paid as a workday"
  overtime_missed      | "a shift's overtime was left out"
  night_missed         | "a shift's night differential was left out"
  shift_missed         | "a whole shift was left out"
  time_off_missed      | "a day's paid time off wasn't paid"
}

// A slip with a day was made just on that holiday, shift or workday. The others were made
// throughout.
pub data Slip { kind: SlipKind, day: Int? = none }

pub const all_time_off = Slip { kind: :time_off_missed }

// A stretch, with the other ways in which payroll might have seen it.
pub data Piece {
  stretch: Stretch,
  at_start: stretches.Terms,
  is_overtime_since_midnight: Bool,
  is_rest_day_unswapped: Bool,
  began_on_rest_day_unswapped: Bool,
}

// A stretch makes one piece, or two if a count that restarted at midnight would reach overtime
// partway through it. `work` has each shift's stretches in order.
pub fn pieces(work: [Stretch], setting: Setting) -> List<Piece> {
  claim every piece in result {
    any stretch in work { piece.stretch.is_part_of(stretch) }
  }

  claim every minute: Int {
    result.count(piece => piece.stretch.span.has(minute))
      == work.count(stretch => stretch.span.has(minute))
  }

  claim if every minute: Int { work.count(stretch => stretch.span.has(minute)) <= 1 } {
    every first in result {
      every second in result { first.stretch.is_same_or_clear_of(second.stretch) }
    }
  } by {
    // Without this step, the proof takes a long search.
    prove every minute: Int {
      result.count(piece => piece.stretch.span.has(minute))
        == work.count(stretch => stretch.span.has(minute))
    }

    pieces_are_clear(result)
  }

  // Each line has the same minutes in the pieces as in the stretches.
  claim every line: Line {
    every minute: Int {
      result.count(piece => line.has_minute(minute, piece.stretch, setting.rules))
        == work.count(stretch => line.has_minute(minute, stretch, setting.rules))
    }
  }

  claim every line: Line {
    result.sum(piece => line.exact_minutes_in(piece.stretch, setting.rules))
      == work.sum(stretch => line.exact_minutes_in(stretch, setting.rules))
  }

  claim every line: Line {
    result.sum(piece => line.exact_weight_in(piece.stretch, setting.rules))
      == work.sum(stretch => line.exact_weight_in(stretch, setting.rules))
  }

  unswapped = Roster { ..setting.roster, swaps: [] }
  var found = List<Piece>()
  for i, stretch in work {
    earlier = work[..i].filter(other => other.shift_day == stretch.shift_day)
    since_midnight = earlier
      .filter(other => other.terms.date == stretch.terms.date)
      .sum(other => other.span.minutes())
    overtime_from = stretch.span.from + setting.rules.overtime_after - since_midnight
    at_start = earlier.first()?.terms else stretch.terms
    rest_day = setting.rules.rest_day_date(stretch.shift_day, stretch.terms.date)
    rest_day_at_start = setting.rules.rest_day_date(stretch.shift_day, at_start.date)
    parts = stretch.span.cut_at(overtime_from).map(span => Piece {
      stretch: Stretch { ..stretch, span },
      at_start,
      is_overtime_since_midnight: span.from >= overtime_from,
      is_rest_day_unswapped: unswapped.is_rest_day(rest_day),
      began_on_rest_day_unswapped: unswapped.is_rest_day(rest_day_at_start),
    })

    prove every line: Line {
      parts.sum(piece => line.exact_minutes_in(piece.stretch, setting.rules))
        == line.exact_minutes_in(stretch, setting.rules)
    }

    prove every line: Line {
      parts.sum(piece => line.exact_weight_in(piece.stretch, setting.rules))
        == line.exact_weight_in(stretch, setting.rules)
    }

    found.append(parts)
  }

  found
}

// The slips that could have been made in this work, in the order in which they have to be applied.
pub fn candidates(work: [Stretch], workdays: [Workday]) -> List<Slip> {
  throughout: List<SlipKind> = [
    :start_day_rate, :overtime_restarted, :unapproved_left_out, :swaps_ignored, :night_on_basic,
    :night_skips_overtime,
  ]
  once_a_shift: List<SlipKind> = [:rest_day_missed, :overtime_missed, :night_missed, :shift_missed]

  var found = Set.of(throughout.map(kind => Slip { kind }))
  for stretch in work {
    if stretch.terms.premiums.day_type != :ordinary {
      found.add(Slip { kind: :holiday_missed, day: stretch.terms.date })
    }
  }

  for kind in once_a_shift {
    for stretch in work { found.add(Slip { kind, day: stretch.shift_day }) }
  }

  // Paying none of the time off is a slip of its own, unless there's only one day's.
  paid_days = time_off.paid_on(:basic, workdays)
  if paid_days.size > 1 { found.add(all_time_off) }
  for workday in paid_days { found.add(Slip { kind: :time_off_missed, day: workday.day }) }

  found.keys()
}

// The premiums that payroll would give the piece, or none if it would leave the piece out.
fn Piece.as_seen(self, slips: [Slip]) -> Premiums? {
  terms = @stretch.terms
  var seen = terms.premiums, date = terms.date
  for slip in slips {
    is_this_shift = slip.day == @stretch.shift_day
    match slip.kind {
      :start_day_rate => {
        date = @at_start.date
        seen.day_type = @at_start.premiums.day_type
        seen.is_rest_day = @at_start.premiums.is_rest_day
      }
      :overtime_restarted => seen.is_overtime = @is_overtime_since_midnight
      :unapproved_left_out => if terms.lacks_approval { return none }
      :swaps_ignored => {
        seen.is_rest_day = if date == terms.date {
          @is_rest_day_unswapped
        } else {
          @began_on_rest_day_unswapped
        }
      }
      :night_on_basic | :time_off_missed => {}
      :night_skips_overtime => if seen.is_overtime { seen.is_night = false }
      :holiday_missed => if slip.day == date { seen.day_type = :ordinary }
      :rest_day_missed => if is_this_shift { seen.is_rest_day = false }
      :overtime_missed => if is_this_shift and terms.premiums.is_overtime { return none }
      :night_missed => if is_this_shift { seen.is_night = false }
      :shift_missed => if is_this_shift { return none }
    }
  }

  seen
}

// A piece that payroll would pay wrongly on one line. `due` and `paid` are the line's factors, and
// are none where the piece isn't among the line's hours.
pub data Change { line: Line, stretch: Stretch, due: Int?, paid: Int? }

// This is negative for hours that were put on a line where they don't belong.
pub fn Change.missed_minutes(self) -> Int {
  claim if @due != @paid {
    result
      == (@stretch.span.to - @stretch.span.from) * (Int(@due is not none) - Int(@paid is not none))
  }

  if @paid is none { return @stretch.span.minutes() }
  if @due is none { -@stretch.span.minutes() } else { 0 }
}

pub fn Change.missed_weight(self) -> Int {
  claim result == @exact_missed_weight()

  @stretch.span.minutes() * ((@due else 0) - (@paid else 0))
}

// `missed_weight` for proofs, where it can't overflow.
pub spec fn Change.exact_missed_weight(self) -> Int {
  (@stretch.span.to - @stretch.span.from) * ((@due else 0) - (@paid else 0))
}

// Each change is a piece that this line pays wrongly, and no piece is named twice.
pub spec fn are_from(work: [Piece], named: [Change], line: Line, rules: PayRules) -> Bool {
  (every change in named { change.line == line and is_from(work, change, rules) })
    and every minute: Int {
      named.count(change => change.stretch.span.has(minute))
        <= work.count(piece => piece.stretch.span.has(minute))
    }
}

spec fn is_from(work: [Piece], change: Change, rules: PayRules) -> Bool {
  change.due == change.line.share(change.stretch.terms.premiums, rules)
    and change.paid != change.due
    and any piece in work { piece.stretch == change.stretch }
}

// The changes if the line paid for none of its hours.
pub fn left_off(work: [Piece], line: Line, rules: PayRules) -> List<Change> {
  claim are_from(work, result, line, rules)
  claim every change in result {
    change.paid is none and change.due == line.share(change.stretch.terms.premiums, rules)
  }

  claim every minute: Int {
    result.count(change => change.stretch.span.has(minute))
      == work.count(piece => line.has_minute(minute, piece.stretch, rules))
  }

  claim result.sum(change => change.missed_minutes())
    == work.sum(piece => line.exact_minutes_in(piece.stretch, rules))

  claim result.sum(change => change.exact_missed_weight())
    == work.sum(piece => line.exact_weight_in(piece.stretch, rules))

  work.filter(piece => line.minutes_in(piece.stretch, rules) > 0).map(piece => Change {
    line,
    stretch: piece.stretch,
    due: line.share(piece.stretch.terms.premiums, rules),
    paid: none,
  })
}

pub fn changes(work: [Piece], slips: [Slip], rules: PayRules) -> List<Change> {
  claim every line: Line {
    are_from(work, result.filter(change => change.line == line), line, rules)
  }

  is_night_on_basic = slips.any(slip => slip.kind == :night_on_basic)
  var found = List<Change>()
  for i, piece in work {
    invariant every change in found { is_from(work, change, rules) }
    invariant every line: Line {
      every minute: Int {
        found.count(change => change.line == line and change.stretch.span.has(minute))
          <= work[..i].count(done => done.stretch.span.has(minute))
      }
    }

    premiums = piece.stretch.terms.premiums
    seen = piece.as_seen(slips)
    if seen == premiums and not is_night_on_basic { continue }
    for at, line in Line.all {
      invariant every change in found { is_from(work, change, rules) }
      invariant every other: Line {
        every minute: Int {
          found.count(change => change.line == other and change.stretch.span.has(minute))
            <= work[..i].count(done => done.stretch.span.has(minute))
              + Int(Int(other) < at and piece.stretch.span.has(minute))
        }
      }

      due = line.share(premiums, rules)
      var paid = if seen is some(mistaken) { line.share(mistaken, rules) } else { none }
      if line == :night and is_night_on_basic and paid is not none {
        paid = basic_factor / 100 * rules.night_extra
      }

      if paid != due {
        found.push(Change { line, stretch: piece.stretch, due, paid })
      }
    }
  }

  found
}
