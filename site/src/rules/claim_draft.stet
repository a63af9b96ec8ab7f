// Whose claim it is and which period it covers, as that's being typed.
import time
import ./clock
import ./example
import ./money { BasicPay, Basis }
import ./roster { Roster }
import ./salary
import ./sheet { Period, Sheet, longest_period }
import ./shift { Timesheet }
import ./typed { Problem }
import ./words

pub data ClaimDraft {
  employee: Text = "",
  employer: Text = "",
  first: time.Date?,
  last: time.Date?,
  pay: Text = "",
  basis: Basis = :monthly,
  is_fixed: Bool = false,
}

pub fn ClaimDraft.of(sheet: Sheet) -> ClaimDraft {
  ClaimDraft {
    employee: sheet.employee,
    employer: sheet.employer,
    first: clock.date_of(sheet.period.first),
    last: clock.date_of(sheet.period.last),
    pay: words.typed_amount(sheet.basic_pay.amount),
    basis: sheet.basic_pay.basis,
    is_fixed: sheet.basic_pay.is_fixed,
  }
}

// A new claim starts with the last half month that has ended, since its payslip is the latest.
pub fn ClaimDraft.following(sheet: Sheet, today: time.Date) -> ClaimDraft {
  last = if today.day > 15 {
    today.with_day(15)
  } else {
    today.with_day(1).plus_days(-1) else today
  }

  first = last.with_day(if last.day > 15 { 16 } else { 1 })
  if sheet.is_example {
    ClaimDraft { first, last, is_fixed: sheet.basic_pay.is_fixed }
  } else {
    ClaimDraft { ..ClaimDraft.of(sheet), first, last }
  }
}

// The sheet with these details. An example that's given a new name is hers, and loses its made-up
// figures. Shifts that the period no longer has are kept, and aren't counted.
pub fn ClaimDraft.applied_to(self, sheet: Sheet) -> Sheet {
  claim if succeeds {
    identical(result, Sheet {
      ..sheet,
      employee: result.employee,
      employer: result.employer,
      period: result.period,
      basic_pay: BasicPay {
        ..sheet.basic_pay,
        amount: result.basic_pay.amount,
        basis: @basis,
        is_fixed: @is_fixed and @basis == :monthly,
      },
      is_example: sheet.is_example and result.employee == sheet.employee,
      roster: Roster { ..sheet.roster, swaps: result.roster.swaps },
      timesheet: result.timesheet,
      payslip: result.payslip,
    })
  }

  claim if succeeds { salary.is_allowed(result) }

  // The employer is as she typed it, unless it's the example's and the example has just become
  // hers.
  claim if succeeds {
    is_made_up = sheet.is_example and not result.is_example and @employer.trim() == example.employer
    result.employer == (if is_made_up { "" } else { @employer.trim() })
  }

  // Shifts, swaps and payslip lines go only as the example becomes hers, and then only its own.
  claim if succeeds {
    if sheet.is_example and not result.is_example {
      example.keeps_just_hers(sheet, result)
    } else {
      identical(result.timesheet, sheet.timesheet)
        and identical(result.roster.swaps, sheet.roster.swaps)
        and identical(result.payslip, sheet.payslip)
    }
  }

  period = @period()
  amount = typed.read_pay(@pay)
    else fail Problem { message: "Enter your basic pay, such as 28,000." }
  var changed = Sheet {
    ..copy sheet,
    employee: @employee.trim(),
    employer: @employer.trim(),
    period,
    basic_pay: BasicPay { ..sheet.basic_pay, amount },
    is_example: sheet.is_example and @employee.trim() == sheet.employee,
  }

  salary.set_basis(edit changed, @basis, @is_fixed)
  if sheet.is_example and not changed.is_example { example.remove_from(edit changed) }
  changed
}

// A claim with no times, marks or payslip. Her rules, roster and holidays carry over, since a swap
// can reach into the next period, but nothing of the example's does.
pub fn ClaimDraft.start_after(self, sheet: Sheet) -> Sheet {
  claim if succeeds {
    result.timesheet.shifts.is_empty() and result.marks.is_empty() and result.payslip.is_empty()
  }

  claim if succeeds {
    salary.is_allowed(result) and result.basic_pay.is_fixed == (@is_fixed and @basis == :monthly)
  }

  claim if succeeds and not sheet.is_example {
    result.rules == sheet.rules
      and identical(result.roster, sheet.roster)
      and result.added_holidays == sheet.added_holidays
      and result.dropped_holidays == sheet.dropped_holidays
  }

  filled = @applied_to(sheet)
  if not sheet.is_example {
    return Sheet { ..filled, timesheet: Timesheet(), marks: Map(), payslip: Map() }
  }

  @applied_to(Sheet { period: filled.period, basic_pay: BasicPay { amount: 0 } })
}

fn ClaimDraft.period(self) -> Period {
  first = typed.day(@first, "the period's first day")
  last = typed.day(@last, "the period's last day")
  if last < first {
    fail Problem { message: "The period can't end before it begins." }
  }

  if last - first >= longest_period {
    fail Problem { message: "A pay period can have up to {longest_period} days." }
  }

  Period { first, last }
}
