// Checks the search's theories against one line of the payslip, and gives the hours that they name.
import ./lines { Line }
import ./money { HourlyRate, Pesos }
import ./payslip { Comparison, Entry }
import ./slips { Change, Slip }
import ./theories { Evidence }
import ./time_off { Workday }

// One way to account for a line. `withheld` has the days whose paid time off it leaves out, and
// `leftover` is the part of the shortfall that neither those nor its changes explain.
pub data Trace {
  causes: List<Slip>,
  changes: List<Change>,
  withheld: List<Workday>,
  leftover: Pesos,
}

pub fn Trace.names_same(self, other: Trace) -> Bool {
  @changes == other.changes and @withheld == other.withheld
}

// A line is traced only if all the best theories account for it, since any of them may be the
// truth.
pub fn traces(row: Comparison, best: [List<Slip>], evidence: Evidence) -> List<Trace> {
  claim result.is_empty() or every theory in best {
    trace_of(row, theory, evidence) is some(trace) and result.has(trace)
  }

  claim every trace in result { accounts_for(trace, row) }
  claim every trace in result { has_true_leftover(trace, row, evidence.rate) }
  claim every trace in result {
    slips.are_from(evidence.pieces, trace.changes, row.line, evidence.rules)
  }

  claim every trace in result {
    names_time_off_once(trace.withheld, row.line, evidence.workdays)
  }

  var found = List<Trace>()
  for theory in best {
    next = trace_of(row, theory, evidence) else return []
    if not found.has(next) { found.push(next) }
  }

  found
}

// The search only proposes a theory. This decides whether it accounts for the line.
pub fn trace_of(row: Comparison, theory: [Slip], evidence: Evidence) -> Trace? {
  claim if result is some(trace) { accounts_for(trace, row) }
  claim if result is some(trace) { has_true_leftover(trace, row, evidence.rate) }
  claim if result is some(trace) {
    slips.are_from(evidence.pieces, trace.changes, row.line, evidence.rules)
  }

  claim if result is some(trace) {
    names_time_off_once(trace.withheld, row.line, evidence.workdays)
  }

  (all_changes, withheld) = (evidence.changes(theory), evidence.withheld(row.line, theory))
  replayed = evidence.replay(row, all_changes, withheld)
  changes = all_changes.filter(change => change.line == row.line)
  if changes.is_empty() and withheld.is_empty() { return none }
  if (replayed.missing_minutes() else 0) != 0 { return none }
  if (row.missing_minutes() else 0) == 0 and not theories.amount_fits(replayed) { return none }

  in_work = theory.filter(slip => {
    others = theory.filter(other => other != slip)
    evidence.changes(others).filter(change => change.line == row.line) != changes
  })

  // Each day's time off is its own cause, even if one slip left it all out.
  causes = in_work + withheld.map(it => Slip { kind: :time_off_missed, day: it.day })
  Trace { causes, changes, withheld, leftover: replayed.shortfall() else 0 }
}

// An empty line lacks all of its hours, so it needs no theory. The search's traces are kept for
// their causes, if they name just those hours.
pub fn whole_line(row: Comparison, found: [Trace], evidence: Evidence) -> List<Trace> {
  spec left_off = slips.left_off(evidence.pieces, row.line, evidence.rules)
  spec paid_days = time_off.paid_on(row.line, evidence.workdays)
  claim not result.is_empty()
  claim every trace in result {
    identical(trace.changes, left_off)
      and identical(trace.withheld, paid_days)
      and trace.leftover == 0
  }

  claim if paid_nothing(row) and is_just_hours(row, evidence) {
    every trace in result {
      accounts_for(trace, row) and has_true_leftover(trace, row, evidence.rate)
    }
  }

  // A cause is given only if all that the search found is about just these hours.
  claim result.all(trace => trace.causes.is_empty())
    or found.all(trace => trace.changes == left_off and trace.withheld == paid_days)

  changes = slips.left_off(evidence.pieces, row.line, evidence.rules)
  withheld = time_off.paid_on(row.line, evidence.workdays)
  whole = Trace { causes: [], changes, withheld, leftover: 0 }
  if found.is_empty() or found.any(trace => not trace.names_same(whole)) { return [whole] }
  found.map(trace => Trace { ..whole, causes: trace.causes })
}

// The rest of this file says what the claims mean. It's never run.

// The hours that a trace names add up to just the hours that the line lacks. If it lacks none, or
// doesn't print them, then the trace leaves at most a peso unexplained.
pub spec fn accounts_for(trace: Trace, row: Comparison) -> Bool {
  named =
    trace.changes.sum(change => change.missed_minutes()) + trace.withheld.sum(it => it.paid_off())
  (if row.paid.minutes is some(paid) { paid + named == row.due.minutes })
    and (named != 0 and row.paid.minutes is not none or -100 <= trace.leftover.units <= 100)
}

// What was paid, with the leftover, is what the line would come to without the named hours' loss.
pub spec fn has_true_leftover(trace: Trace, row: Comparison, rate: HourlyRate) -> Bool {
  paid = row.paid.net() else return trace.leftover == 0
  lost = trace.changes.sum(change => change.exact_missed_weight())
    + trace.withheld.sum(it => it.paid_off()) * 1_000_000
  rate.rounds_to(row.due.weight - lost, paid.units + trace.leftover.units)
}

// The time off was taken and is paid, it's named on the basic line, and no day is named twice.
pub spec fn names_time_off_once(named: [Workday], line: Line, workdays: [Workday]) -> Bool {
  (every workday in named {
    line == :basic and workday.paid_off() > 0 and workdays.has(workday)
  })
    and every day: Int {
      named.count(it => it.day == day) <= workdays.count(it => it.day == day)
    }
}

// A figure was entered, and none is above zero.
pub spec fn paid_nothing(row: Comparison) -> Bool {
  Entry { minutes, amount, deduction } = row.paid
  (minutes is not none or amount is not none)
    and (minutes else 0) <= 0
    and (amount else 0) <= 0
    and (deduction else 0) <= 0
}

// What's due on the line is its pieces and its paid time off, and nothing else.
pub spec fn is_just_hours(row: Comparison, evidence: Evidence) -> Bool {
  (line, rules) = (row.line, evidence.rules)
  off = if line == :basic { evidence.workdays.sum(it => it.paid_off()) } else { 0 }
  row.due.minutes == evidence.pieces.sum(piece => line.exact_minutes_in(piece.stretch, rules)) + off
    and row.due.weight
      == evidence.pieces.sum(piece => line.exact_weight_in(piece.stretch, rules)) + off * 1_000_000
}
