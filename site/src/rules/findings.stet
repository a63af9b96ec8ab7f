// Says, for each line that differs, which hours the payslip appears to have missed.
import ./money { HourlyRate, Pesos }
import ./pay_rules { PayRules }
import ./payslip { Comparison, Entry }
import ./salary
import ./sheet { Sheet }
import ./slips { Change, Slip }
import ./stretches { Stretch }
import ./theories { Evidence }
import ./lines { Line }
import ./time_off { Workday }

// One way to account for a line. `withheld` has the days whose paid time off it leaves out, and
// `leftover` is the part of the shortfall that neither those nor its changes explain.
pub data Trace {
  causes: List<Slip>,
  changes: List<Change>,
  withheld: List<Workday>,
  leftover: Pesos,
}

fn Trace.names_same(self, other: Trace) -> Bool {
  @changes == other.changes and @withheld == other.withheld
}

// A line that differs. It has several traces if the totals fit them equally, and none if nothing
// was found that fits. It `may_have_rivals` if there were too many other ways to try them all.
pub data Finding { row: Comparison, traces: List<Trace>, may_have_rivals: Bool }

pub fn find(sheet: Sheet, work: [Stretch], rows: [Comparison]) -> List<Finding> {
  proved require sheet.is_compared_in(rows, work)
  proved require every minute: Int { work.count(stretch => stretch.span.has(minute)) <= 1 }

  // Every difference is listed, whether or not it can be traced, and nothing else is.
  claim result.map(finding => finding.row) == rows.filter(row => row.differs())
  claim every finding in result {
    every trace in finding.traces { accounts_for(trace, finding.row) }
  }

  claim every finding in result {
    every trace in finding.traces {
      names_work_once(trace.changes, finding.row.line, work, sheet.rules)
    }
  }

  claim every finding in result {
    every trace in finding.traces {
      has_true_leftover(trace, finding.row, sheet.basic_pay.hourly())
    }
  }

  claim every finding in result {
    every trace in finding.traces {
      names_time_off_once(trace.withheld, finding.row.line, sheet.workdays(work))
    }
  }

  claim are_cut_alike(result)

  claim every finding in result {
    if paid_nothing(finding.row) and salary.is_on(finding.row.line, sheet) {
      finding.traces.is_empty()
    } else if paid_nothing(finding.row) {
      names_whole_line(finding, work, sheet.rules)
        and finding.sure_time_off() == time_off.paid_on(finding.row.line, sheet.workdays(work))
    }
  }

  claim fit_every_best_theory(result, sheet, work, rows)

  evidence = Evidence.of(sheet, work, rows)
  prove every first in evidence.pieces {
    every second in evidence.pieces { first.stretch.is_same_or_clear_of(second.stretch) }
  }

  prove every row in rows {
    salary.is_on(row.line, sheet) or is_just_hours(row, evidence)
  }

  best = evidence.best()
  listed = rows.filter(row => row.differs()).map(row => {
    if is_empty_salary(row, sheet) { return Finding { row, traces: [], may_have_rivals: false } }
    found = traces(row, best.theories, evidence)
    Finding {
      row,
      traces: if row.paid.is_empty() { whole_line(row, found, evidence) } else { found },
      may_have_rivals: best.may_have_rivals and not row.paid.is_empty(),
    }
  })

  prove every finding in listed {
    every trace in finding.traces {
      slips.are_from(evidence.pieces, trace.changes, finding.row.line, sheet.rules)
    }
  }

  prove every stretch: Stretch {
    if is_named(stretch, listed) {
      any piece in evidence.pieces { piece.stretch == stretch }
    }
  }

  listed
}

// A salary isn't a sum of hours, so none are named if it wasn't paid at all.
pub fn is_empty_salary(row: Comparison, sheet: Sheet) -> Bool {
  row.paid.is_empty() and salary.is_on(row.line, sheet)
}

// A line that isn't empty is traced only if every one of the best theories accounts for it, and
// then has all their traces. An empty line has a cause only if they all name just its minutes.
pub spec fn fit_every_best_theory(
  found: [Finding],
  sheet: Sheet,
  work: [Stretch],
  rows: [Comparison],
) -> Bool {
  evidence = Evidence.of(sheet, work, rows)
  best = evidence.best().theories
  every finding in found {
    if paid_nothing(finding.row) {
      finding.traces.all(trace => trace.causes.is_empty()) or every theory in best {
        trace_of(finding.row, theory, evidence) is some(trace)
          and trace.changes == finding.traces[0].changes
          and trace.withheld == finding.traces[0].withheld
      }
    } else {
      finding.traces.is_empty() or every theory in best {
        trace_of(finding.row, theory, evidence) is some(trace) and finding.traces.has(trace)
      }
    }
  }
}

// The hours that a trace names add up to just the hours that the line lacks. If it lacks none, or
// doesn't print them, then the trace leaves at most a peso unexplained.
spec fn accounts_for(trace: Trace, row: Comparison) -> Bool {
  named =
    trace.changes.sum(change => change.missed_minutes()) + trace.withheld.sum(it => it.paid_off())
  (if row.paid.minutes is some(paid) { paid + named == row.due.minutes })
    and (named != 0 and row.paid.minutes is not none or -100 <= trace.leftover.units <= 100)
}

// What was paid, with the leftover, is what the line would come to without the named hours' loss.
spec fn has_true_leftover(trace: Trace, row: Comparison, rate: HourlyRate) -> Bool {
  paid = row.paid.net() else return trace.leftover == 0
  lost = trace.changes.sum(change => change.exact_missed_weight())
    + trace.withheld.sum(it => it.paid_off()) * 1_000_000
  rate.rounds_to(row.due.weight - lost, paid.units + trace.leftover.units)
}

// The hours were worked, with the premiums that they're named for, and none is named twice. Each is
// given with what this line owes for it, and as having been paid something else.
pub spec fn names_work_once(named: [Change], line: Line, work: [Stretch], rules: PayRules) -> Bool {
  (every change in named {
    change.line == line
      and change.due == line.share(change.stretch.terms.premiums, rules)
      and change.paid != change.due
      and any stretch in work { change.stretch.is_part_of(stretch) }
  })
    and every minute: Int {
      named.count(change => change.stretch.span.has(minute))
        <= work.count(stretch => stretch.span.has(minute))
    }
}

// The time off was taken and is paid, it's named on the basic line, and no day is named twice.
pub spec fn names_time_off_once(named: [Workday], line: Line, workdays: [Workday]) -> Bool {
  (every workday in named {
    line == :basic and workday.paid_off() > 0 and workdays.has(workday)
  })
    and every day: Int {
      named.count(it => it.day == day) <= workdays.count(it => it.day == day)
    }
}

// Two lines that name the same minute name it in the same stretch.
pub spec fn are_cut_alike(found: [Finding]) -> Bool {
  every first: Stretch {
    every second: Stretch {
      if is_named(first, found) and is_named(second, found) { first.is_same_or_clear_of(second) }
    }
  }
}

pub spec fn is_named(stretch: Stretch, found: [Finding]) -> Bool {
  any finding in found {
    any trace in finding.traces {
      any change in trace.changes { change.stretch == stretch }
    }
  }
}

// A figure was entered, and none is above zero.
pub spec fn paid_nothing(row: Comparison) -> Bool {
  Entry { minutes, amount, deduction } = row.paid
  (minutes is not none or amount is not none)
    and (minutes else 0) <= 0
    and (amount else 0) <= 0
    and (deduction else 0) <= 0
}

// The finding leaves no doubt and no money over, and gives just the line's minutes as left off it.
spec fn names_whole_line(finding: Finding, work: [Stretch], rules: PayRules) -> Bool {
  (line, named) = (finding.row.line, finding.sure_changes())
  finding.is_pinned_down()
    and not finding.may_have_rivals
    and finding.traces.all(trace => trace.leftover == 0)
    and named.all(it => it.paid is none and it.due == line.share(it.stretch.terms.premiums, rules))
    and every minute: Int {
      named.count(change => change.stretch.span.has(minute))
        == work.count(stretch => line.has_minute(minute, stretch, rules))
    }
}

// What's due on the line is its pieces and its paid time off, and nothing else.
spec fn is_just_hours(row: Comparison, evidence: Evidence) -> Bool {
  (line, rules) = (row.line, evidence.rules)
  off = if line == :basic { evidence.workdays.sum(it => it.paid_off()) } else { 0 }
  row.due.minutes == evidence.pieces.sum(piece => line.exact_minutes_in(piece.stretch, rules)) + off
    and row.due.weight
      == evidence.pieces.sum(piece => line.exact_weight_in(piece.stretch, rules)) + off * 1_000_000
}

// An empty line lacks all of its hours, so it needs no theory. The search's traces are kept for
// their causes, if they name just those hours.
fn whole_line(row: Comparison, found: [Trace], evidence: Evidence) -> List<Trace> {
  spec left_off = slips.left_off(evidence.pieces, row.line, evidence.rules)
  spec paid_days = time_off.paid_on(row.line, evidence.workdays)
  claim not result.is_empty()
  claim every trace in result {
    identical(trace.changes, left_off)
      and identical(trace.withheld, paid_days)
      and trace.leftover == 0
  }

  claim if paid_nothing(row) and is_just_hours(row, evidence) {
    every trace in result {
      accounts_for(trace, row) and has_true_leftover(trace, row, evidence.rate)
    }
  }

  // A cause is given only if all that the search found is about just these hours.
  claim result.all(trace => trace.causes.is_empty())
    or found.all(trace => trace.changes == left_off and trace.withheld == paid_days)

  changes = slips.left_off(evidence.pieces, row.line, evidence.rules)
  withheld = time_off.paid_on(row.line, evidence.workdays)
  whole = Trace { causes: [], changes, withheld, leftover: 0 }
  if found.is_empty() or found.any(trace => not trace.names_same(whole)) { return [whole] }
  found.map(trace => Trace { ..whole, causes: trace.causes })
}

// A line is traced only if all the best theories account for it, since any of them may be the
// truth.
fn traces(row: Comparison, best: [List<Slip>], evidence: Evidence) -> List<Trace> {
  claim result.is_empty() or every theory in best {
    trace_of(row, theory, evidence) is some(trace) and result.has(trace)
  }

  claim every trace in result { accounts_for(trace, row) }
  claim every trace in result { has_true_leftover(trace, row, evidence.rate) }
  claim every trace in result {
    slips.are_from(evidence.pieces, trace.changes, row.line, evidence.rules)
  }

  claim every trace in result {
    names_time_off_once(trace.withheld, row.line, evidence.workdays)
  }

  var found = List<Trace>()
  for theory in best {
    next = trace_of(row, theory, evidence) else return []
    if not found.has(next) { found.push(next) }
  }

  found
}

// The search only proposes a theory. This decides whether it accounts for the line.
fn trace_of(row: Comparison, theory: [Slip], evidence: Evidence) -> Trace? {
  claim if result is some(trace) { accounts_for(trace, row) }
  claim if result is some(trace) { has_true_leftover(trace, row, evidence.rate) }
  claim if result is some(trace) {
    slips.are_from(evidence.pieces, trace.changes, row.line, evidence.rules)
  }

  claim if result is some(trace) {
    names_time_off_once(trace.withheld, row.line, evidence.workdays)
  }

  (all_changes, withheld) = (evidence.changes(theory), evidence.withheld(row.line, theory))
  replayed = evidence.replay(row, all_changes, withheld)
  changes = all_changes.filter(change => change.line == row.line)
  if changes.is_empty() and withheld.is_empty() { return none }
  if (replayed.missing_minutes() else 0) != 0 { return none }
  if (row.missing_minutes() else 0) == 0 and not theories.amount_fits(replayed) { return none }

  in_work = theory.filter(slip => {
    others = theory.filter(other => other != slip)
    evidence.changes(others).filter(change => change.line == row.line) != changes
  })

  // Each day's time off is its own cause, even if one slip left it all out.
  causes = in_work + withheld.map(it => Slip { kind: :time_off_missed, day: it.day })
  Trace { causes, changes, withheld, leftover: replayed.shortfall() else 0 }
}

// Whether the traces all name the same hours, even if they give different causes.
pub fn Finding.is_pinned_down(self) -> Bool {
  not @traces.is_empty() and @traces.all(trace => trace.names_same(@traces[0]))
}

// What every trace agrees on.
pub fn Finding.sure_changes(self) -> List<Change> {
  claim if @is_pinned_down() { result == @traces[0].changes }
  claim every change in result { @traces.all(trace => trace.changes.has(change)) }
  claim every minute: Int {
    result.count(change => change.stretch.span.has(minute))
      <= (@traces.first()?.changes.count(change => change.stretch.span.has(minute)) else 0)
  }

  first = @traces.first() else return []
  first.changes.filter(change => @traces.all(trace => trace.changes.has(change)))
}

// The days whose paid time off every trace leaves out.
pub fn Finding.sure_time_off(self) -> List<Workday> {
  claim if @is_pinned_down() { result == @traces[0].withheld }
  claim every workday in result { @traces.all(trace => trace.withheld.has(workday)) }
  claim every day: Int {
    result.count(it => it.day == day)
      <= (@traces.first()?.withheld.count(it => it.day == day) else 0)
  }

  first = @traces.first() else return []
  first.withheld.filter(workday => @traces.all(trace => trace.withheld.has(workday)))
}

pub fn Finding.names_hours(self) -> Bool {
  not @sure_changes().is_empty() or not @sure_time_off().is_empty()
}

pub fn Finding.sure_causes(self) -> List<Slip> {
  first = @traces.first() else return []
  first.causes.filter(slip => @traces.all(trace => trace.causes.has(slip)))
}

// The slips that some traces have and others don't.
pub fn Finding.possible_causes(self) -> List<Slip> {
  sure = @sure_causes()
  Set.of(@traces.flat_map(trace => trace.causes)).keys().filter(slip => not sure.has(slip))
}
