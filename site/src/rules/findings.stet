// Says, for each line that differs, which hours the payslip appears to have missed.
import ./lines { Line }
import ./pay_rules { PayRules }
import ./payslip { Comparison }
import ./salary
import ./sheet { Sheet }
import ./slips { Change, Slip }
import ./stretches { Stretch }
import ./theories { Best, Evidence }
import ./time_off { Workday }
import ./tracing { Trace, paid_nothing }

part proofs/findings

// What a line paid decides how it's explained.
pub type Kind = paid_something | empty | empty_salary

fn kind_of(row: Comparison, sheet: Sheet) -> Kind {
  if not row.paid.is_empty() { return :paid_something }
  if salary.is_on(row.line, sheet) { :empty_salary } else { :empty }
}

// A line that differs. It has several traces if the totals fit them equally, and none if nothing
// was found that fits. It `may_have_rivals` if there were too many other ways to try them all.
pub data Finding {
  row: Comparison,
  kind: Kind,
  traces: List<Trace> = [],
  may_have_rivals: Bool = false,
}

pub fn find(sheet: Sheet, work: [Stretch], rows: [Comparison]) -> List<Finding> {
  proved require sheet.is_compared_in(rows, work)
  proved require every minute: Int { work.count(stretch => stretch.span.has(minute)) <= 1 }

  // Every difference is listed, whether or not it can be traced, and nothing else is.
  claim result.map(finding => finding.row) == rows.filter(row => row.differs())
  claim every finding in result { has_true_traces(finding, sheet, work) }
  claim every finding in result { names_all_if_empty(finding, sheet, work) }
  claim are_cut_alike(result)
  claim fit_every_best_theory(result, sheet, work, rows)

  evidence = Evidence.of(sheet, work, rows)
  best = evidence.best()
  found = rows.filter(row => row.differs()).map(row => explain(row, sheet, best, evidence))
  proof hold_of_work(found, evidence, sheet, work)
  found
}

fn explain(row: Comparison, sheet: Sheet, best: Best, evidence: Evidence) -> Finding {
  claim result.row == row
  claim is_from(evidence, result, sheet)
  claim fits_every(best.theories, result, evidence)

  kind = kind_of(row, sheet)
  match kind {
    :paid_something => Finding {
      row,
      kind,
      traces: tracing.traces(row, best.theories, evidence),
      may_have_rivals: best.may_have_rivals,
    }
    :empty => {
      searched = tracing.traces(row, best.theories, evidence)
      Finding { row, kind, traces: tracing.whole_line(row, searched, evidence) }
    }
    // A salary isn't a sum of hours, so none are named.
    :empty_salary => Finding { row, kind }
  }
}

// Whether the traces all name the same hours, even if they give different causes.
pub fn Finding.is_pinned_down(self) -> Bool {
  not @traces.is_empty() and @traces.all(trace => trace.names_same(@traces[0]))
}

// What every trace agrees on.
pub fn Finding.sure_changes(self) -> List<Change> {
  claim if @is_pinned_down() { result == @traces[0].changes }
  claim every change in result { @traces.all(trace => trace.changes.has(change)) }
  claim every minute: Int {
    result.count(change => change.stretch.span.has(minute))
      <= (@traces.first()?.changes.count(change => change.stretch.span.has(minute)) else 0)
  }

  first = @traces.first() else return []
  first.changes.filter(change => @traces.all(trace => trace.changes.has(change)))
}

// The days whose paid time off every trace leaves out.
pub fn Finding.sure_time_off(self) -> List<Workday> {
  claim if @is_pinned_down() { result == @traces[0].withheld }
  claim every workday in result { @traces.all(trace => trace.withheld.has(workday)) }
  claim every day: Int {
    result.count(it => it.day == day)
      <= (@traces.first()?.withheld.count(it => it.day == day) else 0)
  }

  first = @traces.first() else return []
  first.withheld.filter(workday => @traces.all(trace => trace.withheld.has(workday)))
}

pub fn Finding.names_hours(self) -> Bool {
  not @sure_changes().is_empty() or not @sure_time_off().is_empty()
}

pub fn Finding.sure_causes(self) -> List<Slip> {
  first = @traces.first() else return []
  first.causes.filter(slip => @traces.all(trace => trace.causes.has(slip)))
}

// The slips that some traces have and others don't.
pub fn Finding.possible_causes(self) -> List<Slip> {
  sure = @sure_causes()
  Set.of(@traces.flat_map(trace => trace.causes)).keys().filter(slip => not sure.has(slip))
}

// The rest of this file says what the claims mean. It's never run.

// Each trace accounts for the line's hours and money, and names only what she's owed on it, once.
spec fn has_true_traces(finding: Finding, sheet: Sheet, work: [Stretch]) -> Bool {
  every trace in finding.traces {
    tracing.accounts_for(trace, finding.row)
      and tracing.has_true_leftover(trace, finding.row, sheet.basic_pay.hourly())
      and names_work_once(trace.changes, finding.row.line, work, sheet.rules)
      and tracing.names_time_off_once(trace.withheld, finding.row.line, sheet.workdays(work))
  }
}

// The hours were worked, with the premiums that they're named for, and none is named twice. Each is
// given with what this line owes for it, and as having been paid something else.
pub spec fn names_work_once(named: [Change], line: Line, work: [Stretch], rules: PayRules) -> Bool {
  (every change in named {
    change.line == line
      and change.due == line.share(change.stretch.terms.premiums, rules)
      and change.paid != change.due
      and any stretch in work { change.stretch.is_part_of(stretch) }
  })
    and every minute: Int {
      named.count(change => change.stretch.span.has(minute))
        <= work.count(stretch => stretch.span.has(minute))
    }
}

// A line that paid nothing names all of its work and its paid time off, unless it's a fixed salary.
spec fn names_all_if_empty(finding: Finding, sheet: Sheet, work: [Stretch]) -> Bool {
  if paid_nothing(finding.row) and salary.is_on(finding.row.line, sheet) {
    finding.traces.is_empty()
  } else if paid_nothing(finding.row) {
    names_whole_line(finding, work, sheet.rules)
      and finding.sure_time_off() == time_off.paid_on(finding.row.line, sheet.workdays(work))
  }
}

// The finding leaves no doubt and no money over, and gives just the line's minutes as left off it.
spec fn names_whole_line(finding: Finding, work: [Stretch], rules: PayRules) -> Bool {
  (line, named) = (finding.row.line, finding.sure_changes())
  finding.is_pinned_down()
    and not finding.may_have_rivals
    and finding.traces.all(trace => trace.leftover == 0)
    and named.all(it => it.paid is none and it.due == line.share(it.stretch.terms.premiums, rules))
    and every minute: Int {
      named.count(change => change.stretch.span.has(minute))
        == work.count(stretch => line.has_minute(minute, stretch, rules))
    }
}

// Two lines that name the same minute name it in the same stretch.
pub spec fn are_cut_alike(found: [Finding]) -> Bool {
  every first: Stretch {
    every second: Stretch {
      if is_named(first, found) and is_named(second, found) { first.is_same_or_clear_of(second) }
    }
  }
}

pub spec fn is_named(stretch: Stretch, found: [Finding]) -> Bool {
  any finding in found {
    any trace in finding.traces {
      any change in trace.changes { change.stretch == stretch }
    }
  }
}

pub spec fn fit_every_best_theory(
  found: [Finding],
  sheet: Sheet,
  work: [Stretch],
  rows: [Comparison],
) -> Bool {
  evidence = Evidence.of(sheet, work, rows)
  best = evidence.best().theories
  every finding in found { fits_every(best, finding, evidence) }
}

// A line that isn't empty is traced only if every one of the best theories accounts for it, and
// then has all their traces. An empty line has a cause only if they all name just its minutes.
spec fn fits_every(best: [List<Slip>], finding: Finding, evidence: Evidence) -> Bool {
  if paid_nothing(finding.row) {
    finding.traces.all(trace => trace.causes.is_empty()) or every theory in best {
      tracing.trace_of(finding.row, theory, evidence) is some(trace)
        and trace.changes == finding.traces[0].changes
        and trace.withheld == finding.traces[0].withheld
    }
  } else {
    finding.traces.is_empty() or every theory in best {
      tracing.trace_of(finding.row, theory, evidence) is some(trace) and finding.traces.has(trace)
    }
  }
}
