// The claim that the page opens with. The people and the company are made up.
import ./clock { Day, Hours }
import ./lines { Line }
import ./money { BasicPay }
import ./payslip { Entry }
import ./roster { Roster, Swap }
import ./sheet { Period, Sheet }
import ./shift { Approval, Shift }

pub const employer = "Northlight Support Services"

fn august(date: Int) -> Day { 20_665 + date }

pub fn sheet() -> Sheet {
  var example = Sheet {
    period: Period { first: august(16), last: august(31) },
    basic_pay: BasicPay { amount: 28_000 },
    employee: "Marisol Reyes",
    employer,
    roster: Roster { swaps: swaps() },
    payslip: payslip(),
    is_example: true,
  }

  usual =
    [17, 19, 20, 22, 24, 25, 27, 28].filter_map(date => example.roster.as_rostered(august(date)))
  for shift in usual + long_shifts() {
    example.timesheet.put(shift) catch _ { panic("the example's shifts overlap") }
  }

  example
}

// Removes the made-up employer, shifts, swaps and payslip lines that she hasn't changed.
pub fn remove_from(edit hers: Sheet) {
  claim keeps_just_hers(old hers, hers)
  claim hers.employer == (if (old hers).employer == employer { "" } else { (old hers).employer })

  made_up = sheet()
  if hers.employer == employer { hers.employer = "" }
  for day, shift in made_up.timesheet.shifts {
    if hers.timesheet.shifts.get(day) == shift { hers.timesheet.remove(day) }
  }

  hers.roster.swaps.retain(swap => not made_up.roster.swaps.has(swap))
  hers.payslip.retain((line, entry) => made_up.payslip.get(line) != entry)
}

// Every shift, swap and payslip line that's just as the example had it is gone, and every other is
// as it was.
pub spec fn keeps_just_hers(before: Sheet, after: Sheet) -> Bool {
  made_up = sheet()
  has_her_shifts = every day: Int {
    shift = before.timesheet.shifts.get(day)
    after.timesheet.shifts.get(day)
      == (if shift == made_up.timesheet.shifts.get(day) { none } else { shift })
  }

  has_her_lines = every line: Line {
    entry = before.payslip.get(line)
    after.payslip.get(line) == (if entry == made_up.payslip.get(line) { none } else { entry })
  }

  has_her_shifts
    and has_her_lines
    and after.roster.swaps == before.roster.swaps.filter(swap => not made_up.roster.swaps.has(swap))
}

fn swaps() -> List<Swap> {
  [
    Swap { day: august(21), trade: :days(august(22)), colleague: "Paolo", approved_by: "Joy Tan" },
    Swap { day: august(31), trade: :days(august(31) + 5), colleague: "Bea" },
  ]
}

fn long_shifts() -> List<Shift> {
  [
    Shift {
      ..night(18, 22 * 60, 8 * 60 + 30),
      approval: Approval { reference: "Joy Tan, OT-4471" },
    },
    night(26, 22 * 60, 8 * 60 + 15),
    Shift { ..night(30, 20 * 60, 7 * 60), approval: Approval { reference: "Joy Tan, RD-0912" } },
  ]
}

fn night(date: Int, start: clock.ClockTime, end: clock.ClockTime) -> Shift {
  meal = Hours { start: 2 * 60, end: 3 * 60 }.on(august(date + 1))
  Shift { day: august(date), span: Hours { start, end }.on(august(date)), breaks: [meal] }
}

// Payroll paid each shift at the rate of the day it began, and left out the overtime of the 26th.
fn payslip() -> Map<Line, Entry> {
  var printed = Map<Line, Entry>()
  printed[:basic] = Entry { minutes: 80 * 60, amount: 12_873.56 }
  printed[:night] = Entry { minutes: 77 * 60, amount: 1_279.15 }
  printed[:overtime] = Entry { minutes: 210, amount: 845.63 }
  printed[:rest_day] = Entry { minutes: 8 * 60, amount: 1_673.56 }
  printed[:special] = Entry { minutes: 0, amount: 0 }
  printed[:regular] = Entry { minutes: 0, amount: 0 }
  printed
}
