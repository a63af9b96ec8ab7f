// Has payroll dock one day's paid time off, two days' or all of it, and checks that the claim finds
// that on any kind of pay, from any of Basic pay's figures, and whatever the other lines say.
import random { Rng }
import ./clerk { Attendance }
import ./clock { Day }
import ./drawn
import ./findings { Finding }
import ./helpers { approved_leave, filled, nothing, salaried, sep, usual_meal, worked }
import ./lines { Line }
import ./money { Amount, BasicPay, Pesos }
import ./payroll
import ./payslip { Entry }
import ./report { Report }
import ./sheet { Period, Sheet }
import ./shift { Approval }
import ./slips { Slip }

fn paid_days(sheet: Sheet) -> List<Attendance> {
  clerk.attendance(sheet).filter(it => it.paid_off() > 0)
}

// Prints the payslip after these slips, with some time off docked too, and gives those days.
fn dock(edit sheet: Sheet, made: [Slip], edit rng: Rng) -> List<Attendance> {
  days = paid_days(sheet)
  docked = rng.sample(days, [1, 2, 2, days.size][rng.below(4)])
  payroll.print(edit sheet, payroll.pay(sheet, made), docked.map(it => Int(it.day)))
  if not sheet.basic_pay.is_fixed { leave_a_blank(edit sheet.payslip[:basic], edit rng) }
  docked
}

// Payroll prints Basic pay's hours and amount in full, and deducts the days that it docks.
test "by the hour, a deduction is claimed and traced as if Basic pay had been printed without it" {
  set_time_limit(120s)
  var rng = random.new(each(0..200))
  (drawn_sheet, made) = with_leave(edit rng)
  var net = copy drawn_sheet
  net.basic_pay.is_fixed = false
  docked = rng.sample(paid_days(net), 1 + rng.below(2)).map(it => Int(it.day))
  payroll.print(edit net, payroll.pay(net, made), docked)
  net.payslip[:basic].minutes = none

  (minutes, centavos) = clerk.due(net)[0]
  in_full = Pesos.units(centavos)
  var gross = copy net
  gross.payslip[:basic] = Entry {
    minutes,
    amount: Amount.of(in_full),
    deduction: Amount.of(in_full - (net.payslip[:basic].amount else panic("it's printed"))),
  }

  (found, expected) = (Report(gross), Report(net))
  expect found.balance().units
    == clerk.total_due(net) - net.payslip.values().sum(it => it.amount?.units else 0)
  expect found.findings.map(it => (it.row.line, it.traces))
    == expected.findings.map(it => (it.row.line, it.traces))
}

// Leaves out its hours, its amount or neither.
fn leave_a_blank(edit entry: Entry, edit rng: Rng) {
  match rng.below(3) {
    0 => entry.minutes = none
    1 => entry.amount = none
    else => {}
  }
}

fn basic_finding(sheet: Sheet) -> Finding? {
  Report(sheet).findings.first_where(it => it.row.line == :basic)
}

test "on a drawn sheet, docked time off is traced even if the other lines are blank or wrong" {
  set_time_limit(120s)
  seed = each(drawn.plain_sheets..drawn.sheets_tried)
  var sheet = drawn.sheet(seed), rng = random.stream(seed, 4)
  _ = dock(edit sheet, [], edit rng)
  for line in Line.all[1..] {
    match rng.below(8) {
      0 | 1 => sheet.payslip[line] = Entry {}
      2 => sheet.payslip[line] = nothing
      3 => sheet.payslip[line] = Entry { amount: 77 }
      else => leave_a_blank(edit sheet.payslip[line], edit rng)
    }
  }

  finding = basic_finding(sheet) else return
  row = finding.row
  is_rounding = (row.missing_minutes() else 0) == 0 and (row.shortfall() else 0).abs() <= 1
  expect is_rounding or finding.kind == :empty_salary or not finding.traces.is_empty()
}

const kinds_of_pay = [
  BasicPay { amount: 28_000, is_fixed: true },
  BasicPay { amount: 28_000 },
  BasicPay { amount: 1_100, basis: :daily },
  BasicPay { amount: 133.33, basis: :hourly },
]

// Half of September or all of it, with up to six days that have 2, 4, 6 or 8 hours of leave. Five
// other shifts have overtime, and payroll leaves out up to four of those.
fn with_leave(edit rng: Rng) -> (Sheet, List<Slip>) {
  var sheet = Sheet {
    period: Period { first: sep(1), last: sep(if rng.chance(0.2) { 30 } else { 15 }) },
    basic_pay: kinds_of_pay[rng.below(4)],
  }

  var shifts = sheet.period.days().filter_map(day => sheet.roster.as_rostered(day))
  rng.shuffle(edit shifts)
  on_leave = 1 + rng.below(6)
  for i, rostered in shifts {
    var shift = copy rostered
    if i < 5 {
      shift.span.to += 1 + rng.below(100)
      shift.approval = Approval { reference: "Joy" }
    } else if i < 5 + on_leave {
      sheet.marks[shift.day] = approved_leave
      if rng.chance(0.4) { continue }
      shift.breaks.clear()
      shift.span.to = shift.span.from + 120 * (1 + rng.below(3))
    }

    sheet.timesheet.put(shift) catch _ { panic("they fit") }
  }

  (sheet, shifts[..rng.below(5)].map(shift => Slip { kind: :overtime_missed, day: shift.day }))
}

// The sets of days that come to so many minutes with the fewest slips. One day is a slip, and so
// is all of them. Finding these takes only sums, and none of the search.
fn simplest_sets(days: [Attendance], minutes: Int) -> List<List<Int>> {
  var one_slip = List<List<Attendance>>(), two_slips = List<List<Attendance>>()
  if days.size > 1 { one_slip.push(days) }
  for i, first in days {
    one_slip.push([first])
    for second in days[i + 1..] { two_slips.push([first, second]) }
  }

  fitting = [one_slip, two_slips].map(sets => sets.filter(set => set.sum(it => it.off) == minutes))
  fitting[Int(fitting[0].is_empty())].map(set => set.map(it => Int(it.day))).sorted()
}

test "the claim weighs just the simplest sets of days that fit, and names those that are in all" {
  set_time_limit(120s)
  var rng = random.new(each(0..200))
  (drawn_sheet, made) = with_leave(edit rng)
  var sheet = copy drawn_sheet
  docked = dock(edit sheet, made, edit rng)
  leave_a_blank(edit sheet.payslip[:overtime], edit rng)

  // Payroll's rounding may be a peso out, either way.
  if sheet.payslip[:basic].amount is some(amount) {
    sheet.payslip[:basic].amount = Amount.of(amount + Pesos.units(100 * (rng.below(3) - 1)))
  }

  finding = basic_finding(sheet) else panic("it's short")
  sets = simplest_sets(paid_days(sheet), docked.sum(it => it.off))
  expect Set.of(finding.traces.map(trace => trace.withheld.map(it => Int(it.day)))).keys().sorted()
    == sets

  sure = sets[0].filter(day => sets.all(set => set.has(day)))
  expect finding.sure_time_off().map(it => Int(it.day)) == sure
  expect finding.sure_causes() == sure.map(day => Slip { kind: :time_off_missed, day })
  expect finding.sure_changes().is_empty()
}

fn missed_shift(day: Day) -> Slip { Slip { kind: :shift_missed, day } }

test "two days' leave ties with two missed shifts, unless the night line rules those out" {
  marks = [2, 3, 4].map(date => (sep(date), approved_leave))
  var sheet = salaried(filled(shifts: [worked(sep(2), "22:00-02:00")], marks: marks))
  payroll.print(edit sheet, payroll.pay(sheet, []), [sep(3), sep(4)])
  expect basic_finding(sheet)?.sure_time_off().map(it => it.day) == [sep(3), sep(4)]

  sheet.payslip[:night] = Entry {}
  finding = basic_finding(sheet) else panic("it's short")
  expect not finding.names_hours() and finding.possible_causes().has(missed_shift(sep(7)))
}

test "three missed shifts aren't blamed on three days' leave, when they explain more lines" {
  marks = [2, 3, 4].map(date => (sep(date), approved_leave))
  longer = [sep(10), sep(11)].map(day => worked(day, "22:00-08:30", breaks: usual_meal))
  var sheet = filled(shifts: longer, marks: marks)
  payroll.print(edit sheet, payroll.pay(sheet, [8, 9, 10].map(sep).map(missed_shift)), [])
  sheet.payslip[:night].minutes = none
  finding = basic_finding(sheet) else panic("it's short")
  expect finding.traces.all(trace => trace.withheld.is_empty())
  expect finding.traces.any(trace => trace.causes == [8, 9, 10].map(sep).map(missed_shift))
}
