// Puts one finding into words, for the claim.
import ./basic_sum
import ./findings { Finding }
import ./pay_rules { basic_factor }
import ./payslip { Comparison, Entry }
import ./report { Report }
import ./salary
import ./sheet { Sheet }
import ./slips { Change, Slip, SlipKind }
import ./theories
import ./time_off { Workday }
import ./words

// A sum of money in the claim, with what it's for. That's some of one shift's hours, which were all
// paid wrongly in the same way, or one day's time off, or one step of Basic pay.
pub data Detail { when: Text, what: Text, amount: Text }

pub fn Detail.text(self) -> Text { "{@when}: {@what} ({@amount})" }

// If it `has_basic_steps`, its details are how Basic pay adds up. Otherwise they're the hours
// named.
pub data Difference {
  key line: Text,
  verdict: Text,
  is_short: Bool,
  figures: Text,
  details: List<Detail> = [],
  has_basic_steps: Bool = false,
  caveat: Text? = none,
}

pub fn Difference.of(finding: Finding, sheet: Sheet, report: Report) -> Difference {
  stated = unexplained(finding.row, sheet)
  match finding.kind {
    :empty_salary => Difference {
      ..stated,
      details: basic_steps(sheet, report),
      has_basic_steps: true,
    }
    :empty | :paid_something => Difference {
      ..stated,
      details: named_hours(finding.sure_changes(), sheet)
        + finding.sure_time_off().map(it => named_time_off(it, sheet)),
      caveat: caveat(finding, sheet, report),
    }
  }
}

// What was due and what was paid, with nothing yet about why they differ.
fn unexplained(row: Comparison, sheet: Sheet) -> Difference {
  (shortfall, minutes) = (row.shortfall() else 0, row.missing_minutes() else 0)
  due_hours = if salary.is_on(row.line, sheet) { "" } else { "{words.duration(row.due.minutes)}, " }
  Difference {
    line: row.line.label,
    verdict: if shortfall != 0 {
      words.difference(shortfall)
    } else {
      words.hours_difference(minutes)
    },
    is_short: if shortfall != 0 { shortfall > 0 } else { minutes > 0 },
    figures: "Due: {due_hours}{words.pesos(row.due.amount)}. On the payslip: {as_printed(row.paid)}.",
  }
}

fn as_printed(paid: Entry) -> Text {
  figures = [paid.minutes.map(words.duration), paid.amount.map(amount => words.pesos(amount))]
  text = figures.filter_map(it => it).join(", ")
  (some(deduction), some(net)) = (paid.deduction, paid.net()) else return text
  "{text}, less {words.pesos(deduction)} for absences and lateness, which leaves {words.pesos(net)}"
}

pub fn basic_steps(sheet: Sheet, report: Report) -> List<Detail> {
  basic_sum.shown(sheet, report).map(step => Detail {
    when: step.when,
    what: step.what,
    amount: words.worth(step.weight, sheet.basic_pay),
  })
}

fn named_hours(changes: [Change], sheet: Sheet) -> List<Detail> {
  var groups = Map<(Int, Int?, Int?), List<Change>>()
  for change in changes {
    groups.get_or_insert((change.stretch.shift_day, change.due, change.paid), []).push(change)
  }

  groups.map((_, group) => {
    spans = group.map(change => change.stretch.span)
    weight = group.sum(change => change.missed_weight())
    Detail {
      when: words.dated_spans(spans),
      what: "{words.duration(spans.sum(span => span.minutes()))} {treatment(group[0])}",
      amount: words.worth(weight, sheet.basic_pay),
    }
  })
}

fn named_time_off(workday: Workday, sheet: Sheet) -> Detail {
  Detail {
    when: words.day(workday.day),
    what: "{words.time_off(workday)} left off this line, due at 100%",
    amount: words.worth(workday.paid_off() * basic_factor, sheet.basic_pay),
  }
}

fn treatment(change: Change) -> Text {
  paid = change.paid else return "left off this line, due at {words.factor(change.due else 0)}"
  due = change.due else return "put on this line by mistake, at {words.factor(paid)}"
  "paid at {words.factor(paid)}, due at {words.factor(due)}"
}

fn caveat(finding: Finding, sheet: Sheet, report: Report) -> Text? {
  trace = finding.traces.first() else return untraced(finding, sheet, report)
  if not finding.is_pinned_down() {
    return "The totals fit more than one set of hours. Payroll's daily records would settle it."
  }

  var sentences = List<Text>()
  if finding.may_have_rivals {
    sentences.push("Other hours may fit the totals too. Payroll's daily records would settle it.")
  }

  if trace.leftover != 0 {
    sentences.push("Apart from these hours, the line is {words.difference(trace.leftover)}.")
  }

  if sentences.is_empty() { none } else { sentences.join(" ") }
}

// What seems to have gone wrong. A cause that shows on several lines is given once, and names them.
pub fn causes(findings: [Finding]) -> List<Text> {
  var lines_of = Map<Text, List<Text>>()
  for finding in findings {
    var sentences = phrases(finding.sure_causes()).map(phrase => "It appears that {phrase}.")
    possible = phrases(finding.possible_causes())
    if not possible.is_empty() {
      sentences.push("It may be that {possible.join(", or that ")}.")
    }

    for sentence in sentences {
      lines_of.get_or_insert(sentence, []).push(finding.row.line.label.lower_ascii())
    }
  }

  lines_of.map((sentence, lines) => "{sentence} See {lines.join(", ")}.")
}

// A phrase for each kind of slip, with the days on which it may have been made.
fn phrases(slips: [Slip]) -> List<Text> {
  SlipKind.all.filter(kind => slips.any(slip => slip.kind == kind)).map(kind => {
    days = slips.filter(slip => slip.kind == kind).filter_map(slip => slip.day).sorted()
    if days.is_empty() { kind.cause } else { "{kind.cause} ({days.map(words.date).join(", ")})" }
  })
}

fn untraced(finding: Finding, sheet: Sheet, report: Report) -> Text {
  row = finding.row
  if (row.missing_minutes() else 0) == 0 and theories.amount_fits(row) {
    return "This is small enough to come from rounding along the way."
  }

  if salary.is_on(row.line, sheet) {
    return "This couldn't be traced to particular hours. See how Basic pay adds up, below."
  }

  spans =
    report.work.filter(stretch => row.line.minutes_in(stretch, sheet.rules) > 0).map(it => it.span)
  var parts: List<Text> = if spans.is_empty() { [] } else { [words.dated_spans(spans)] }
  for workday in time_off.paid_on(row.line, report.workdays) {
    parts.push("{words.time_off(workday)} on {words.day(workday.day)}")
  }

  if parts.is_empty() {
    return "None of the hours that I entered belong on this line."
  }

  "This couldn't be traced to particular hours. The line should cover {parts.join("; ")}."
}
