// A monthly salary that's the same every payday, however many workdays the period has. It covers
// each workday's normal hours, and `add_up` says what Basic pay then comes to.
import ./lines { Line }
import ./money { Basis, basic_hour }
import ./pay_rules { basic_factor }
import ./sheet { Period, Sheet }
import ./stretches { Stretch }
import ./time_off { Workday }
import ./typed { Problem }

// A fixed salary's Basic pay, in weights. `put_back` is what stops `due` at zero.
pub data Sum { salary: Int, put_back: Int, due: Int }

// This is none unless the salary is fixed. Work adds whatever it puts on the basic line, so the
// normal hours that the salary has paid for come off, along with the unpaid time off.
pub fn add_up(sheet: Sheet, work: [Stretch], workdays: [Workday]) -> Sum? {
  spec on_line = work.sum(stretch => Line.basic.exact_weight_in(stretch, sheet.rules))
  claim result?.salary == weight(sheet)
  claim if result is some(sum) {
    sum.due == sheet.stated_basic(on_line, workdays)
      and sum.due - sum.put_back
        == sum.salary
          + on_line
          - workdays.sum(it => it.normal_worked()) * 1_000_000
          - workdays.sum(it => it.unpaid_off()) * 1_000_000
      and sum.put_back >= 0
  }

  salary = try weight(sheet)
  earned = work.sum(stretch => Line.basic.weight_in(stretch, sheet.rules))
  left = salary + earned - workdays.sum(already_paid) - workdays.sum(lost)
  put_back = max(0, -left)
  Sum { salary, put_back, due: left + put_back }
}

// The salary has paid the first 100% of the normal hours that she worked, whichever line lists
// them.
pub fn already_paid(workday: Workday) -> Int { workday.normal_worked() * basic_factor }

// The salary loses unpaid time off at her hourly rate, and covers any that's paid.
pub fn lost(workday: Workday) -> Int { workday.unpaid_off() * basic_factor }

// How many halves of a month's salary the period pays, if it can have a fixed one.
pub fn halves_in(period: Period) -> Int? {
  claim result == stated_halves(period)

  match period.last - period.first + 1 {
    13..=16 => 1
    28..=31 => 2
    else => none
  }
}

spec fn stated_halves(period: Period) -> Int? {
  if period.first + 12 <= period.last < period.first + 16 { return 1 }
  if period.first + 27 <= period.last < period.first + 31 { 2 } else { none }
}

// The period's salary, if it's fixed. Half a month is a 24th of the year's paid hours, so it's a
// whole weight, and needs no rounding of its own.
pub fn weight(sheet: Sheet) -> Int? {
  claim (result is not none) == (sheet.basic_pay.is_fixed and is_allowed(sheet))

  // At her hourly rate, it earns exactly that many halves of her monthly pay.
  spec rate = sheet.basic_pay.hourly()
  claim if result is some(salary) {
    stated_halves(sheet.period) is some(halves)
      and 2 * salary * rate.centavos
        == halves * sheet.basic_pay.amount.units * rate.hours * basic_hour
  }

  pay = sheet.basic_pay
  if not pay.is_fixed or pay.basis != :monthly { return none }
  try halves_in(sheet.period) * pay.days_per_year * pay.hours_per_day * (basic_hour / 24)
}

pub fn is_fixed(sheet: Sheet) -> Bool { weight(sheet) is not none }

// Whether this line of the payslip is a fixed salary.
pub fn is_on(line: Line, sheet: Sheet) -> Bool { line == :basic and is_fixed(sheet) }

// Only monthly pay is fixed, and only for half a month or a whole one.
pub spec fn is_allowed(sheet: Sheet) -> Bool {
  if sheet.basic_pay.is_fixed {
    sheet.basic_pay.basis == :monthly and stated_halves(sheet.period) is not none
  }
}

// Says what her pay is for, and whether it's fixed if it's monthly.
pub fn set_basis(edit sheet: Sheet, basis: Basis, wants_fixed: Bool) {
  spec will_be_fixed = wants_fixed and basis == :monthly
  claim fails == (will_be_fixed and stated_halves((old sheet).period) is none)
  claim if fails {
    identical(sheet, old sheet)
  } else {
    is_allowed(sheet) and identical(sheet, Sheet {
      ..old sheet,
      basic_pay: money.BasicPay { ..(old sheet).basic_pay, basis, is_fixed: will_be_fixed },
    })
  }

  fixes = wants_fixed and basis == :monthly
  if fixes and halves_in(sheet.period) is none {
    days = (sheet.period.last - sheet.period.first + 1).with_noun("day", "days")
    fail Problem {
      message: "A fixed salary is paid for half a month (13 to 16 days) or a whole one (28 to 31), and this period has {days}.",
    }
  }

  sheet.basic_pay.basis = basis
  sheet.basic_pay.is_fixed = fixes
}
