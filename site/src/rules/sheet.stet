// The whole form: everything that she enters for one pay period. What follows from it is in the
// parts, under sheet/.
import json { Json }
import unicode
import ./clock { Day }
import ./holidays { Holiday, HolidayKind, count_on }
import ./lines { Line, Total }
import ./money { BasicPay }
import ./pay_rules { PayRules, basic_factor }
import ./payslip { Comparison, Entry }
import ./roster { Roster, Swap }
import ./salary
import ./shift { Shift, Timesheet }
import ./stretches { Setting, Stretch }
import ./time_off { Mark, Workday }

part sheet/calendar, sheet/work, sheet/workdays, sheet/comparison

pub const longest_period = 31

pub data Period { first: Day, last: Day } where first <= last < first + longest_period

pub fn Period.has(self, day: Int) -> Bool { @first <= day <= @last }

pub fn Period.has_swap(self, swap: Swap) -> Bool { swap.days().any(day => @has(day)) }

pub fn Period.days(self) -> List<Day> {
  claim every day: Day { result.has(day) == @has(day) }

  List.filled_by(@last - @first + 1, i => @first + i)
}

// A shift can begin on the day before its own, and end on the second day after.
pub fn Period.reaches(self, day: Int) -> Bool { @first - 1 <= day <= @last + 2 }

pub data Sheet {
  period: Period,
  basic_pay: BasicPay,
  employee: Text = "",
  employer: Text = "",
  rules: PayRules = PayRules {},
  roster: Roster = Roster {},
  added_holidays: List<Holiday> = [],
  dropped_holidays: List<Holiday> = [],
  timesheet: Timesheet = Timesheet(),
  payslip: Map<Line, Entry> = Map(),
  is_example: Bool = false,
  marks: Map<Day, Mark> = Map(),
}

pub Sheet is Json
