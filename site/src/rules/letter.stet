// The claim, in words. The page draws it, and `text` writes the same thing for an email.
import ./approvals { UnapprovedWork, WaitingSwap }
import ./difference { Difference }
import ./money { Pesos }
import ./report { Report }
import ./sheet { Sheet }
import ./stretches { minutes_in }
import ./time_off { Workday }
import ./tracing
import ./words

pub const title = "Pay correction claim"

// Totals can't tell one slip from several that come to as much.
const simplest_fit = "On lines that paid something, the hours named are the simplest fit to the totals. Others may fit too, and the amount would be the same."

pub data Section { key title: Text, items: List<Text> }

pub data Letter {
  facts: List<(Text, Text)>,
  request: Text,
  differences: List<Difference>,
  caveat: Text?,
  sections: List<Section>,
}

pub fn Letter.of(sheet: Sheet, report: Report) -> Letter {
  claim asks_for(report.balance(), result.request)
  claim warns_of_left_out(report, result.request)

  // Every difference and every missing approval has an entry.
  claim result.differences.map(it => it.line) == report.findings.map(it => it.row.line.label)
  spec lacking = report.unapproved.size
    + report.workdays.count(it => it.lacks_approval())
    + report.waiting_swaps.size
  claim if lacking > 0 {
    any section in result.sections {
      section.title == "Approvals still missing" and section.items.size == lacking
    }
  }

  // Only an empty line's hours are ever named without a caveat.
  claim (result.caveat is none) == every finding in report.findings {
    tracing.paid_nothing(finding.row)
      or (finding.sure_changes().is_empty() and finding.sure_time_off().is_empty())
  }

  facts: List<(Text, Text)> = [
    ("From", sheet.employee),
    ("To", if sheet.employer.is_empty() { "Payroll" } else { "Payroll, {sheet.employer}" }),
    ("Pay period", words.period(sheet.period)),
  ]

  missing = report.unapproved.map(unapproved)
    + report.unapproved_leave().map(leave_taken)
    + report.waiting_swaps.map(waiting)
  differences = report.findings.map(finding => Difference.of(finding, sheet, report))

  // The steps are given once, so they have no section if they're already under a difference.
  is_given = differences.any(it => it.has_basic_steps)
  steps = if is_given { [] } else { difference.basic_steps(sheet, report) }
  sections = [
    Section { title: "Likely causes", items: difference.causes(report.findings) },
    Section { title: "How Basic pay adds up", items: steps.map(step => step.text()) },
    Section {
      title: "Approvals still missing",
      items: if missing.is_empty() { ["None."] } else { missing },
    },
    Section { title: "Approvals on record", items: on_record(sheet, report) },
    Section { title: "Lines left out of the total", items: left_out_lines(report) },
    Section { title: "How this was worked out", items: method(sheet) },
  ]

  has_fitted_hours = report.findings.any(it => not it.row.paid.is_empty() and it.names_hours())
  Letter {
    facts: facts.filter(fact => not fact.1.is_empty()),
    request: request(report),
    differences,
    caveat: if has_fitted_hours { simplest_fit } else { none },
    sections: sections.filter(section => not section.items.is_empty()),
  }
}

// It ends by asking for just the balance, or for nothing if that isn't above zero.
spec fn asks_for(balance: Pesos, text: Str) -> Bool {
  if balance <= 0 { return asks_for_nothing(text) }
  asked = "pay the remaining {words.pesos(balance)}"
  text.ends_with("{asked}.")
    or text.ends_with("{asked}, which allows for the lines that were overpaid.")
}

spec fn asks_for_nothing(text: Str) -> Bool {
  text.ends_with(" No money is claimed.") or text.ends_with(" so no money is claimed.")
}

// If there's a balance, the text names each line that it leaves out, and says what that means.
spec fn warns_of_left_out(report: Report, text: Str) -> Bool {
  (every row in report.rows { row.paid.amount is none }) or every row in report.left_out() {
    text.contains(row.line.label.lower_ascii())
      and text.contains("The real difference may be larger or smaller.")
  }
}

// What has to be said wherever the balance is given, if that leaves out any line.
pub fn left_out_warning(report: Report) -> Text? {
  claim warns_of_left_out(report, result else "")

  names = report.left_out().map(row => row.line.label.lower_ascii())
  if not report.has_amounts() or names.is_empty() { return none }
  they_are_not = if names.size == 1 { "it isn't" } else { "they aren't" }
  "No amount was entered for {names.join(", ")}, so {they_are_not} counted. The real difference may be larger or smaller."
}

fn request(report: Report) -> Text {
  claim asks_for(report.balance(), result)
  claim warns_of_left_out(report, result)

  // She never asks for money when no line that she entered is short.
  claim asks_for_nothing(result)
    or any row in report.rows { row.paid.net() is some(paid) and paid < row.due.amount }

  if not report.has_amounts() {
    return "No amounts from the payslip have been entered, so no money is claimed."
  }

  balance = report.balance()
  warning = if left_out_warning(report) is some(text) { " {text}" } else { "" }
  figures = "By my records, the lines that I checked should come to {words.pesos(report.due_where_entered())}, and the payslip has {words.pesos(report.paid())}.{warning}"
  if balance <= 0 { return "{figures} No money is claimed." }
  is_net = report.rows.any(row => (row.shortfall() else 0) < 0)
  "{figures} Please review the differences below and pay the remaining {words.pesos(balance)}{if is_net { ", which allows for the lines that were overpaid" } else { "" }}."
}

fn unapproved(work: UnapprovedWork) -> Text {
  overtime = minutes_in(work.stretches.filter(stretch => stretch.terms.premiums.is_overtime))
  parts = [(overtime, "of overtime"), (minutes_in(work.stretches) - overtime, "outside the roster")]
  what =
    parts.filter(part => part.0 > 0).map(((minutes, kind)) => "{words.duration(minutes)} {kind}")
  when = words.dated_spans(work.stretches.map(stretch => stretch.span))
  "{what.join(" and ")} in the shift of {words.day(work.day)} ({when}). This time was worked, and is counted in what's due."
}

fn leave_taken(workday: Workday) -> Text {
  "{words.time_off(workday)} on {words.day(workday.day)}. It's counted in what's due."
}

fn waiting(entry: WaitingSwap) -> Text {
  effect = if entry.effect == 0 {
    "wouldn't change what's due"
  } else {
    "would {if entry.effect > 0 { "raise" } else { "lower" }} what's due by {words.pesos(entry.effect.abs())}"
  }

  "The swap of {words.swap(entry.swap)}. It hasn't been applied, and approving it {effect}."
}

fn on_record(sheet: Sheet, report: Report) -> List<Text> {
  for_shifts = sheet.period.days().filter_map(day => {
    approval = try (try sheet.timesheet.shifts.get(day)).approval
    limit = approval.until.map(minute => ", up to {words.clock_time(minute)}") else ""
    "The shift of {words.day(day)}{limit}: {approval.reference}"
  })

  for_leave = report.workdays.filter_map(
    it => "The leave of {words.day(it.day)}: {try (try it.mark).approved_by}"
  )
  for_swaps = sheet.roster.swaps
    .filter(swap => approvals.is_in_claim(swap, sheet, report.work))
    .filter_map(swap => "The swap of {words.swap(swap)}: {try swap.approved_by}")
  for_shifts + for_leave + for_swaps
}

fn left_out_lines(report: Report) -> List<Text> {
  report.left_out().map(
    row => "{row.line.label}: {words.pesos(row.due.amount)} is due, and the payslip's amount wasn't entered."
  )
}

fn method(sheet: Sheet) -> List<Text> {
  holidays = sheet.holidays().map(
    holiday => "{holiday.name}, {words.date(holiday.day)} ({holiday.kind.label.lower_ascii()})"
  )
  [
    "Basic pay is {words.basic_pay(sheet.basic_pay)}. Each percent above is of that hourly rate.",
    "Overtime begins after {words.duration(sheet.rules.overtime_after)} of work in a shift, and midnight doesn't restart that count. Night hours are {words.hours(sheet.rules.night)}, Manila time.",
    if holidays.is_empty() {
      "There were no holidays."
    } else {
      "Holidays run from midnight to midnight: {holidays.join("; ")}."
    },
    words.rounding_rule,
  ]
}

pub fn Letter.text(self) -> Text {
  claim result.contains(@request)
  claim if @caveat is some(caveat) { result.contains(caveat) }

  var lines: List<Text> = [title.upper_ascii(), ""]
  for (label, fact) in @facts { lines.push("{label}: {fact}") }
  lines.append(["", @request])
  for i, item in @differences {
    lines.append(["", "{i + 1}. {item.line}: {item.verdict}", item.figures])
    for detail in item.details { lines.push("- {detail.text()}") }
    if item.caveat is some(caveat) { lines.push(caveat) }
  }

  if @caveat is some(caveat) { lines.append(["", caveat]) }
  for section in @sections {
    lines.append(["", section.title.upper_ascii()])
    for item in section.items { lines.push("- {item}") }
  }

  lines.join("\n")
}
