// Leaves some shifts' overtime unpaid, and checks the claim against every set of shifts that could
// have been the ones. Finding those sets takes only sums, and none of the search.
import random
import ./difference { Difference }
import ./helpers { filled, outcome, right_basic, sep, stayed_on, with_payslip }
import ./money { BasicPay }
import ./payslip { Entry, PaidMinutes }
import ./report { Report }
import ./sheet { Period, Sheet }
import ./shift { Approval }

// `lengths` has each shift's day and its minutes of overtime, and `missing` of those weren't paid.
data Puzzle { sheet: Sheet, lengths: List<(Int, Int)>, missing: Int }

// The rostered shifts of September, up to this date. Only the overtime line is entered.
fn puzzle(seed: Int, last_date: Int) -> Puzzle {
  var rng = random.new(seed), lengths = List<(Int, Int)>()
  var sheet = Sheet {
    period: Period { first: sep(1), last: sep(last_date) },
    basic_pay: BasicPay { amount: 48, basis: :hourly },
  }

  for day in sheet.period.days() {
    var shift = sheet.roster.as_rostered(day) else continue
    length = 1 + rng.below(300)
    shift.span.to += length
    shift.approval = Approval { reference: "Joy" }
    sheet.timesheet.put(shift) catch _ { panic("they fit") }
    lengths.push((day, length))
  }

  // At this pay, a minute of overtime earns a peso.
  missing = rng.sample(lengths, 3).sum(it => it.1)
  paid = lengths.sum(it => it.1) - missing
  sheet.payslip[:overtime] = Entry {
    minutes: PaidMinutes.of(paid),
    amount: money.Amount.of(money.Pesos.units(paid * 100)),
  }

  Puzzle { sheet, lengths, missing }
}

// The days of every set of so many shifts whose overtime comes to `total`.
fn sets_of(size: Int, total: Int, lengths: [(Int, Int)]) -> List<List<Int>> {
  if size == 0 {
    return if total == 0 { [[]] } else { [] }
  }

  var found = List<List<Int>>()
  for i, (day, length) in lengths {
    for rest in sets_of(size - 1, total - length, lengths[i + 1..]) { found.push([day] + rest) }
  }

  found
}

// Whether the claim names a shift that one of the smallest sets doesn't have, and its caveat.
fn Puzzle.outcome(self) -> (Bool, Text?) {
  report = Report(@sheet)
  [finding] = report.findings else panic("one line differs")
  smallest = [1, 2, 3]
      .map(size => sets_of(size, @missing, @lengths))
      .first_where(sets => not sets.is_empty())
    else panic("three shifts were left out")
  (
    finding.sure_changes().any(it => smallest.any(days => not days.has(it.stretch.shift_day))),
    Difference.of(finding, @sheet, report).caveat,
  )
}

test "in half a month, a shift is named only if every smallest set that fits has it" {
  set_time_limit(120s)
  expect not puzzle(each(0..60), 15).outcome().0
}

test "in a whole month, the claim names no other shift without warning that others may fit" {
  set_time_limit(120s)
  (names_another, caveat) = puzzle(each(0..60), 30).outcome()
  expect not names_another or caveat?.starts_with("Other hours may fit") == true
}

// Each shift has this much approved overtime, and the overtime line lacks `missing` minutes.
fn overtime_short_by(missing: Int, lengths: [Int]) -> Sheet {
  dates = [1, 2, 3, 4, 7, 8, 9, 10, 11, 14, 15]
  paid = lengths.sum() - missing
  entry = Entry {
    minutes: PaidMinutes.of(paid),
    amount: money.Amount.of(money.Pesos.units((paid * 625 + 1) / 2)),
  }

  with_payslip(filled(shifts: List.filled_by(11, i => stayed_on(sep(dates[i]), lengths[i]))), [
    right_basic,
    (:overtime, entry),
  ])
}

test "three shifts aren't named if three others fit as well" {
  // Both 169 + 118 + 69 and 71 + 126 + 159 come to 356.
  found = outcome(overtime_short_by(356, [169, 71, 126, 174, 30, 118, 112, 159, 85, 163, 69]))
  overtime = found.differences[0]
  expect overtime.caveat?.starts_with("The totals fit more than one set") == true
  expect overtime.details.is_empty() and found.traced == "0h"
}
