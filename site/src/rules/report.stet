// All that the page works out from a sheet.
import ./approvals { UnapprovedWork, WaitingSwap }
import ./clock { Day }
import ./findings { Finding }
import ./lines { Line }
import ./money { Pesos }
import ./paid_elsewhere
import ./payslip { Comparison }
import ./salary
import ./sheet { Sheet }
import ./slips { Change }
import ./stretches { Stretch, minutes_in }
import ./time_off { Workday }
import ./tracing

part proofs/report

// Other files can't make or change one, so each that the page shows has all that `new` claims.
pub type Report {
  pub readonly work: List<Stretch>,
  pub readonly workdays: List<Workday>,
  pub readonly rows: List<Comparison>,
  pub readonly findings: List<Finding>,
  pub readonly unapproved: List<UnapprovedWork>,
  pub readonly waiting_swaps: List<WaitingSwap>,
}
  claim findings.are_cut_alike(@findings)
  claim @findings.all_distinct(finding => finding.row.line)

pub fn Report.new(sheet: Sheet) -> Report {
  // The money comes from the shifts and the payslip alone, whichever hours are named.
  claim result.work == sheet.stretches() and result.rows == sheet.compare(result.work)

  // What the page shows has the right stretches and amounts, every difference, and every approval
  // that's missing.
  claim sheet.is_split_into(result.work) and sheet.is_compared_in(result.rows, result.work)
  claim result.workdays == sheet.workdays(result.work)
    and sheet.has_workdays(result.workdays, result.work)
  claim result.findings.map(finding => finding.row) == result.rows.filter(row => row.differs())
  claim approvals.lists_each_shift_once(result.unapproved, result.work)
  claim approvals.lists_waiting_swaps(result.waiting_swaps, sheet, result.work)

  // On any line, a minute is named only if it was worked, and then only once.
  claim every finding in result.findings {
    findings.names_work_once(finding.sure_changes(), finding.row.line, result.work, sheet.rules)
  }

  // Time off is named only if it's paid, on the basic line, and then only once.
  claim every finding in result.findings {
    tracing.names_time_off_once(finding.sure_time_off(), finding.row.line, result.workdays)
  }

  // No hours or causes rest on only some of the best explanations.
  claim findings.fit_every_best_theory(result.findings, sheet, result.work, result.rows)

  // A line that paid nothing names every minute that belongs on it, once, and no other, unless
  // it's a fixed salary.
  claim every finding in result.findings {
    if tracing.paid_nothing(finding.row) and not salary.is_on(finding.row.line, sheet) {
      every minute: Int {
        finding.sure_changes().count(change => change.stretch.span.has(minute))
          == (if result.work.any(it => finding.row.line.has_minute(minute, it, sheet.rules)) {
            1
          } else {
            0
          })
      }
    }
  }

  // It names all of its paid time off too, and a salary that paid nothing names no hours.
  claim every finding in result.findings {
    if tracing.paid_nothing(finding.row) and salary.is_on(finding.row.line, sheet) {
      not finding.names_hours()
    } else if tracing.paid_nothing(finding.row) {
      finding.sure_time_off() == time_off.paid_on(finding.row.line, result.workdays)
    }
  }

  work = sheet.stretches()
  rows = sheet.compare(work)
  Report {
    findings: findings.find(sheet, work, rows),
    unapproved: approvals.unapproved_work(work),
    waiting_swaps: approvals.waiting_swaps(sheet, work, rows),
    workdays: sheet.workdays(work),
    work,
    rows,
  }
}

// All that's due for the period, whichever lines she has entered.
pub fn Report.total_due(self) -> Pesos { payslip.total_due(@rows) }

pub fn Report.balance(self) -> Pesos {
  claim result.units == payslip.centavos_checked(@rows) - payslip.centavos_paid(@rows)

  payslip.balance(@rows)
}

// On every kind of pay, the balance is what's due less what she got after the deduction, on the
// lines whose amounts she entered.
pub proof fn balance_has_deduction(sheet: Sheet) {
  claim if Report.new(sheet) returns report and report.balance() returns balance {
    balance.units == report.rows.sum(row => still_owed(row.line, row.due.amount, sheet))
  }
}

// This goes by just what she typed for the line.
spec fn still_owed(line: Line, due: Pesos, sheet: Sheet) -> Int {
  entered = sheet.payslip.get(line) else return 0
  printed = entered.amount else return 0
  due.units - printed.units + (if line == :basic { entered.deduction?.units else 0 } else { 0 })
}

// What's due on the lines whose amounts she entered, which are all that the balance has.
pub fn Report.due_where_entered(self) -> Pesos {
  claim result.units == payslip.centavos_checked(@rows)

  payslip.total_due(@rows.filter(row => row.paid.amount is not none))
}

pub fn Report.paid(self) -> Pesos {
  claim result.units == payslip.centavos_paid(@rows)

  @rows.sum(row => row.paid.net() else 0)
}

pub fn Report.has_amounts(self) -> Bool { @rows.any(row => row.paid.amount is not none) }

// The lines whose amount she hasn't entered, though something is due or the payslip has hours.
pub fn Report.left_out(self) -> List<Comparison> {
  // The balance leaves out no other line, unless neither she nor the payslip has anything on it.
  claim every row in @rows {
    if row.paid.amount is none and not result.has(row) {
      row.due.amount <= 0 and (row.paid.minutes else 0) == 0
    }
  }

  @rows.filter(
    row => row.paid.amount is none and (row.due.amount > 0 or (row.paid.minutes else 0) > 0)
  )
}

pub fn Report.unapproved_leave(self) -> List<Workday> {
  @workdays.filter(it => it.lacks_approval())
}

pub fn Report.missing_approvals(self) -> Int {
  @unapproved.size + @unapproved_leave().size + @waiting_swaps.size
}

// The findings whose hours can count as underpaid. Those of an empty line can't, if another line
// appears to have paid them.
fn Report.counted(self) -> List<Finding> {
  claim result == @stated_counted()

  // No line is dropped unless it paid nothing, and another paid more than was due.
  claim every finding in @findings {
    result.has(finding)
      or (tracing.paid_nothing(finding.row) and any other in @findings {
        other.row.paid.net() is some(paid) and paid > other.row.due.amount
      })
  }

  elsewhere = paid_elsewhere.find(@findings)
  @findings.filter(finding => not elsewhere.has(finding.row.line))
}

// Every line that differs counts, apart from just those that were paid elsewhere.
spec fn Report.stated_counted(self) -> [Finding] {
  @findings.filter(finding => paid_elsewhere.find(@findings).get(finding.row.line) is none)
}

// The work that appears to have been paid too little, taking all the traced lines together. An
// hour that was only put on the wrong line, at no loss, isn't among it.
pub fn Report.underpaid_work(self) -> List<Stretch> {
  spec named = @stated_counted().flat_map(finding => finding.sure_changes())

  // A minute is in it once if it lost money over those lines that name it, and otherwise isn't.
  claim every minute: Int {
    result.count(stretch => stretch.span.has(minute)) == Int(lost_at(minute, named) > 0)
  }

  changes = @counted().flat_map(finding => finding.sure_changes())
  var losses = Map<Stretch, Int>()
  for i, change in changes {
    invariant every stretch: Stretch {
      (losses.get(stretch) else 0) == lost_in(stretch, changes[..i])
    }

    losses.get_or_insert(change.stretch, 0) += change.missed_weight()
  }

  losses.retain((_, weight) => weight > 0)
  found = losses.keys().sorted_by(stretch => stretch.span.from)
  prove every change in changes { findings.is_named(change.stretch, @findings) }
  prove every minute: Int {
    found.count(stretch => stretch.span.has(minute)) == Int(lost_at(minute, changes) > 0)
  } by {
    counts_once(minute, found, changes)
  }

  found
}

// How much less than was due a minute was paid, as a factor, over all the lines that name it.
spec fn lost_at(minute: Int, named: [Change]) -> Int {
  named.sum(it => if it.stretch.span.has(minute) { (it.due else 0) - (it.paid else 0) } else { 0 })
}

// The days whose paid time off appears not to have been paid.
pub fn Report.underpaid_time_off(self) -> List<Workday> {
  claim result == @stated_counted().flat_map(finding => finding.sure_time_off())

  @counted().flat_map(finding => finding.sure_time_off())
}

// All that's traced as underpaid.
pub data Underpaid { work: List<Stretch>, days_off: List<Workday> }

pub fn Report.underpaid(self) -> Underpaid {
  Underpaid { work: @underpaid_work(), days_off: @underpaid_time_off() }
}

pub fn Underpaid.minutes(self) -> Int { minutes_in(@work) + time_off.paid_minutes(@days_off) }

// The part that's in one day's shift or time off.
pub fn Underpaid.on(self, day: Day) -> Underpaid {
  Underpaid {
    work: @work.filter(stretch => stretch.shift_day == day),
    days_off: @days_off.filter(workday => workday.day == day),
  }
}
